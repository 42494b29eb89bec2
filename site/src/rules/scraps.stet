// Scraps are the cards in a hand, and this is the grammar that joins them into a stunt.
import json { Json }
import ./boasts { Boast }
import ./stunt { Clause, Stunt, Term, Tries }

pub type Scrap = boast(Boast) | deny | or_else | twice_in_a_row | within_two_tries

pub Scrap is Json

// Why some scraps don't make a sentence.
pub type Gibberish = no_boast | stray_not | stray_or | two_counts_of_tries

// Boasts that stand side by side all have to be true. "Or" joins its two neighbors, and "not"
// turns round the boast that follows it. A count of tries covers the whole sentence, wherever it
// stands.
pub fn compose(scraps: [Scrap]) -> Stunt fails Gibberish {
  counts = scraps.filter_map(tries_of)
  if counts.size > 1 { fail Gibberish.two_counts_of_tries }
  clauses = join_clauses(scraps.filter(scrap => tries_of(scrap) is none))
  Stunt { clauses, tries: counts.first() else :once }
}

table tries_of(scrap: Scrap) -> Tries? {
  :twice_in_a_row   => :twice_in_a_row
  :within_two_tries => :within_two_tries
  else              => none
}

fn join_clauses(scraps: [Scrap]) -> List<Clause> fails Gibberish {
  var clauses = List<Clause>(), is_denied = false, follows_or = false
  for scrap in scraps {
    match scrap {
      :boast(boast) => {
        if not follows_or { clauses.push(Clause { terms: [] }) }
        clauses[clauses.size - 1].terms.push(Term { boast, is_denied })
        is_denied = false
        follows_or = false
      }
      :deny if not is_denied => is_denied = true
      :or_else if not is_denied => {
        if follows_or or clauses.is_empty() { fail Gibberish.stray_or }
        follows_or = true
      }
      else => fail Gibberish.stray_not
    }
  }

  if is_denied { fail Gibberish.stray_not }
  if follows_or { fail Gibberish.stray_or }
  if clauses.is_empty() { fail Gibberish.no_boast }
  clauses
}
