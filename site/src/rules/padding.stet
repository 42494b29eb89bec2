// A part of a sentence is padding if the other parts say it already.
import ./dice { Roll, RollNumber, roll_at, roll_count }
import ./odds { Offer, landings }
import ./stunt { Clause, Stunt }

// The stunt as it's shown. Only an offer is trimmed, since a refused sentence is shown whole.
pub fn without_padding(offer: Offer) -> Stunt {
  claim result.clauses == trimmed(offer.stunt.clauses, []) and result.tries == offer.stunt.tries

  // Nobody wins or loses by words that they weren't shown.
  claim every first: Roll {
    every second: Roll {
      result.is_landed_by(first, second) == offer.stunt.is_landed_by(first, second)
    }
  }

  // The odds are those of the sentence that's shown, which is never left empty.
  claim landings(result) == offer.ways
  claim result.clauses.is_empty() == offer.stunt.clauses.is_empty()

  var parts = offer.stunt.clauses
  for at in reverse 0..parts.size {
    // In these, `at` is how many parts are still to be judged.
    invariant at <= parts.size
    invariant trimmed(parts[..at], parts[at..]) == trimmed(offer.stunt.clauses, [])

    // Leaving out a part never lets in another roll.
    invariant every roll: Roll { are_true_of(parts, roll) == offer.stunt.is_true_of(roll) }

    others = parts[..at] + parts[at + 1..]
    if not others.is_empty() and follows_from(parts[at], others) { parts = others }
  }

  Stunt { clauses: parts, tries: offer.stunt.tries }
}

// Rolls are compared, and not prizes. A part that rules out only a few rolls can leave the rounded
// prize as it was, but it can still flop the stunt, so the player has to see it.
fn follows_from(part: Clause, others: [Clause]) -> Bool {
  claim result == adds_nothing(part, others)

  for number in 0..roll_count {
    roll = roll_at(number)
    if not part.is_true_of(roll) and others.all(other => other.is_true_of(roll)) { return false }
  }

  prove every roll: Roll { holds_at(part, others, roll) } by {
    no_roll_is_missed(part, others, roll, roll.number())
  }

  true
}

// Parts are judged from the last to the first, each against those that are still left.
spec fn trimmed(unjudged: [Clause], kept: [Clause]) -> [Clause] {
  part = unjudged.last() else return kept
  earlier = unjudged[..unjudged.size - 1]
  is_padding = not (earlier + kept).is_empty() and adds_nothing(part, earlier + kept)
  trimmed(earlier, if is_padding { kept } else { [part] + kept })
}

spec fn adds_nothing(part: Clause, others: [Clause]) -> Bool {
  every roll: Roll { holds_at(part, others, roll) }
}

spec fn holds_at(part: Clause, others: [Clause], roll: Roll) -> Bool {
  if are_true_of(others, roll) { part.is_true_of(roll) } else { true }
}

spec fn are_true_of(parts: [Clause], roll: Roll) -> Bool {
  every part in parts { part.is_true_of(roll) }
}

proof fn no_roll_is_missed(part: Clause, others: [Clause], roll: Roll, number: RollNumber) {
  require every tried in 0..roll_count { holds_at(part, others, roll_at(tried)) }
  require number == roll.number()
  claim holds_at(part, others, roll)

  prove holds_at(part, others, roll_at(number))
}
