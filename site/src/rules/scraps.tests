const pair = Scrap.boast(:alike(2))
const odd = Scrap.boast(:all_odd)
const high = Scrap.boast(:total_at_least(20))

test "or joins only its neighbors, and not turns round only the next boast" {
  expect compose([pair, :deny, odd, :or_else, high]) == Stunt {
    clauses: [
      Clause { terms: [Term { boast: :alike(2) }] },
      Clause {
        terms: [Term { boast: :all_odd, is_denied: true }, Term { boast: :total_at_least(20) }],
      },
    ],
  }
}

test "a count of tries may stand anywhere" {
  expect compose([pair, odd]).tries == :once
  expect compose([pair, odd, :within_two_tries]).tries == :within_two_tries
  expect compose([:twice_in_a_row, pair, odd]).tries == :twice_in_a_row
  expect compose([:deny, :twice_in_a_row, pair]) == compose([:deny, pair, :twice_in_a_row])
}

test "scraps that don't make a sentence are refused" {
  expect compose([]) fails Gibberish.no_boast
  expect compose([:twice_in_a_row]) fails Gibberish.no_boast
  expect compose([pair, :deny]) fails Gibberish.stray_not
  expect compose([pair, :deny, :or_else, odd]) fails Gibberish.stray_not
  expect compose([:deny, :deny, pair]) fails Gibberish.stray_not
  expect compose([:or_else, pair]) fails Gibberish.stray_or
  expect compose([pair, :or_else]) fails Gibberish.stray_or
  expect compose([pair, :or_else, :or_else, odd]) fails Gibberish.stray_or
  expect compose([pair, :twice_in_a_row, :within_two_tries]) fails Gibberish.two_counts_of_tries
}

fn cut_up(stunt: Stunt) -> List<Scrap> {
  var scraps = List<Scrap>()
  for clause in stunt.clauses {
    for at, term in clause.terms {
      if at > 0 { scraps.push(:or_else) }
      if term.is_denied { scraps.push(:deny) }
      scraps.push(:boast(term.boast))
    }
  }

  scraps
}

test "a stunt has every scrap that it was made of, in order" (scraps: List<Scrap>) {
  stunt = compose(scraps) catch _ { return }
  expect cut_up(stunt) == scraps.filter(scrap => scrap is :boast(_) | :deny | :or_else)
}

test "a stunt says just the scraps that it was made of" (scraps: List<Scrap>, other: Scrap) {
  stunt = compose(scraps) catch _ { return }
  for scrap in scraps + [other] { expect is_said_in(scrap, stunt) == scraps.has(scrap) }
}

test "any stunt can be cut up and joined again" (clauses: List<Clause>) {
  stunt = Stunt { clauses: clauses.filter(clause => not clause.terms.is_empty()) }
  if stunt.clauses.is_empty() { return }
  expect compose(cut_up(stunt)) == stunt
}
