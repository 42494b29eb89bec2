// A part of a sentence is padding if the other parts say it already.
import ./dice { roll_at, roll_count }
import ./odds { Offer }
import ./stunt { Clause, Stunt }

// The stunt as it's shown. Only an offer is trimmed, since a refused sentence is shown whole.
pub fn without_padding(offer: Offer) -> Stunt {
  var parts = offer.stunt.clauses
  for at in reverse 0..parts.size {
    others = parts[..at] + parts[at + 1..]
    if not others.is_empty() and follows_from(parts[at], others) { parts = others }
  }

  Stunt { clauses: parts, tries: offer.stunt.tries }
}

// Rolls are compared, and not prizes. A part that rules out only a few rolls can leave the rounded
// prize as it was, but it can still flop the stunt, so the player has to see it.
fn follows_from(part: Clause, others: [Clause]) -> Bool {
  for number in 0..roll_count {
    roll = roll_at(number)
    if not part.is_true_of(roll) and others.all(other => other.is_true_of(roll)) { return false }
  }

  true
}
