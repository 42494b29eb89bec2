// A stunt is the sentence that gets announced. This file says when one has been landed.
import json { Json }
import ./boasts { Boast }
import ./dice { Roll }

// A boast, or else its exact opposite.
pub data Term { boast: Boast, is_denied: Bool = false }

// At least one of a clause's terms has to be true.
pub data Clause { terms: List<Term> }

pub type Tries = once | twice_in_a_row | within_two_tries

// All of a stunt's clauses have to be true of the same roll.
pub data Stunt { clauses: List<Clause>, tries: Tries = :once }

pub Stunt is Json
pub Tries is Json

pub fn Term.is_true_of(self, roll: Roll) -> Bool { @boast.is_true_of(roll) != @is_denied }

pub fn Clause.is_true_of(self, roll: Roll) -> Bool { @terms.any(term => term.is_true_of(roll)) }

pub fn Stunt.is_true_of(self, roll: Roll) -> Bool {
  @clauses.all(clause => clause.is_true_of(roll))
}

// The one verdict, by which a stunt is both priced and judged. A stunt of one try ignores the
// second roll.
pub fn Stunt.is_landed_by(self, first: Roll, second: Roll) -> Bool {
  match @tries {
    :once => @is_true_of(first)
    :twice_in_a_row => @is_true_of(first) and @is_true_of(second)
    :within_two_tries => @is_true_of(first) or @is_true_of(second)
  }
}

pub fn Stunt.needs_second_roll(self, first: Roll) -> Bool {
  // A second roll is only skipped when it couldn't change the verdict.
  claim every second: Roll {
    @is_landed_by(first, second) == @is_true_of(if result { second } else { first })
  }

  match @tries {
    :once => false
    :twice_in_a_row => @is_true_of(first)
    :within_two_tries => not @is_true_of(first)
  }
}
