// Scraps are the cards in a hand, and this is the grammar that joins them into a stunt.
import json { Json }
import ./boasts { Boast }
import ./stunt { Clause, Stunt, Term, Tries }

part scraps_proofs

pub type Scrap = boast(Boast) | deny | or_else | twice_in_a_row | within_two_tries

pub Scrap is Json

// Why some scraps don't make a sentence.
pub type Gibberish = no_boast | stray_not | stray_or | two_counts_of_tries

// Boasts that stand side by side all have to be true. "Or" joins its two neighbors, and "not"
// turns round the boast that follows it. A count of tries covers the whole sentence, wherever it
// stands.
pub fn compose(scraps: [Scrap]) -> Stunt fails Gibberish {
  // Every bill that's a sentence is joined, and no other.
  claim succeeds == (scraps.count(is_count) <= 1 and is_sentence(words_of(scraps)))

  // The stunt spells out the bill, with no scrap added, dropped or moved.
  claim if succeeds { spells(result.clauses, words_of(scraps)) }
  claim if succeeds {
    (result.tries == :twice_in_a_row) == scraps.has(:twice_in_a_row)
      and (result.tries == :within_two_tries) == scraps.has(:within_two_tries)
  }

  counts = scraps.filter_map(tries_of)
  if counts.size > 1 { fail Gibberish.two_counts_of_tries }
  clauses = join_clauses(scraps.filter(scrap => tries_of(scrap) is none))
  Stunt { clauses, tries: counts.first() else :once }
}

// Whether a stunt has this scrap among its words.
pub fn is_said_in(scrap: Scrap, stunt: Stunt) -> Bool {
  claim if is_count(scrap) {
    result
      == (scrap == :twice_in_a_row and stunt.tries == :twice_in_a_row
        or scrap == :within_two_tries and stunt.tries == :within_two_tries)
  } else {
    result == spelling(stunt.clauses).has(scrap)
  }

  proof scraps_of_clauses(stunt.clauses, scrap)
  match scrap {
    :boast(boast) => stunt.clauses.any(clause => clause.terms.any(term => term.boast == boast))
    :deny => stunt.clauses.any(clause => clause.terms.any(term => term.is_denied))
    :or_else => stunt.clauses.any(clause => clause.terms.size > 1)
    :twice_in_a_row | :within_two_tries => tries_of(scrap) == stunt.tries
  }
}

table tries_of(scrap: Scrap) -> Tries? {
  :twice_in_a_row   => :twice_in_a_row
  :within_two_tries => :within_two_tries
  else              => none
}

fn join_clauses(scraps: [Scrap]) -> List<Clause> fails Gibberish {
  proved require every scrap in scraps { not is_count(scrap) }
  claim succeeds == is_sentence(scraps)
  claim if succeeds { spells(result, scraps) }

  var clauses = List<Clause>(), is_denied = false, follows_or = false
  for at, scrap in scraps {
    invariant every clause in clauses { not clause.terms.is_empty() }
    invariant scraps[..at] == spelling(clauses) + lead_in(follows_or, is_denied)
    invariant clauses.is_empty() == (at == 0 or at == 1 and is_denied)
    invariant if follows_or { not clauses.is_empty() }
    invariant is_denied == (at > 0 and scraps[at - 1] == :deny)
    invariant if not is_denied { follows_or == (at > 0 and scraps[at - 1] == :or_else) }
    invariant every place in 0..at { may_stand_at(scraps, place) }

    match scrap {
      :boast(boast) => {
        if not follows_or { clauses.push(Clause { terms: [] }) }
        clauses[clauses.size - 1].terms.push(Term { boast, is_denied })
        is_denied = false
        follows_or = false
      }
      :deny if not is_denied => is_denied = true
      :or_else if not is_denied => {
        if follows_or or clauses.is_empty() { fail Gibberish.stray_or }
        follows_or = true
      }
      else => fail Gibberish.stray_not
    }
  }

  if is_denied { fail Gibberish.stray_not }
  if follows_or { fail Gibberish.stray_or }
  if clauses.is_empty() { fail Gibberish.no_boast }
  clauses
}
