// The ringmaster's arithmetic. Nothing here is told about training cards, so he can't price them.
import json { Json }
import ./dice { Roll, roll_at, roll_count }
import ./stunt { Stunt }

part odds_proofs

// A stunt may take two rolls, so every stunt is counted over all pairs of rolls. That puts stunts
// of one try and of two on the same scale.
pub const pair_count = roll_count * roll_count

// The prize for a sure thing. A stunt that's ten times as hard pays ten times as much.
pub const base_prize = 10

pub type RollCount = Int where 0 <= it <= roll_count
pub type Ways = Int where 0 <= it <= pair_count

// What the odds mean: try each first roll with each second roll, and count the landings.
pub spec fn landings(stunt: Stunt) -> Int {
  range_list(0, roll_count).sum(first => landings_after(stunt, roll_at(first)))
}

spec fn landings_after(stunt: Stunt, first: Roll) -> Int {
  range_list(0, roll_count).count(second => stunt.is_landed_by(first, roll_at(second)))
}

pub fn count_true_rolls(stunt: Stunt) -> RollCount {
  claim result == range_list(0, roll_count).count(number => stunt.is_true_of(roll_at(number)))

  var found = 0
  for number in 0..roll_count {
    if stunt.is_true_of(roll_at(number)) { found += 1 }
  }

  found
}

// The two rolls are independent, so one pass over the rolls is enough to count the pairs.
pub fn count_ways(stunt: Stunt) -> Ways {
  claim result == landings(stunt)

  proof count_pairs_from_hits(stunt)
  hits = count_true_rolls(stunt)
  misses = roll_count - hits
  match stunt.tries {
    :once => hits * roll_count
    :twice_in_a_row => hits * hits
    :within_two_tries => hits * roll_count + misses * hits
  }
}

pub data Impossible {}

// A stunt that the ringmaster has counted, and accepted.
pub type Offer { pub readonly stunt: Stunt, pub readonly ways: Ways }
  claim @ways > 0
  claim @ways == count_ways(@stunt)

pub Offer is Json

pub fn make_offer(stunt: Stunt) -> Offer fails Impossible {
  claim if succeeds { result.stunt == stunt and result.ways == landings(stunt) }
  claim fails == (landings(stunt) == 0)

  ways = count_ways(stunt)
  if ways == 0 { fail Impossible {} }
  Offer { stunt, ways }
}

pub fn Offer.prize(self) -> Int {
  // Untrained fleas can't beat the house, and the house shaves off less than a crown.
  spec stakes = base_prize * roll_count * roll_count
  claim result * landings(@stunt) <= stakes < (result + 1) * landings(@stunt)
  claim base_prize <= result <= base_prize * pair_count

  base_prize * pair_count / @ways
}

pub proof fn only_the_impossible_is_refused(stunt: Stunt) {
  claim (landings(stunt) == 0) == every first: Roll {
    every second: Roll { not stunt.is_landed_by(first, second) }
  }

  prove every roll: Roll {
    if stunt.is_true_of(roll) { landings(stunt) > 0 }
  } by {
    a_true_roll_is_counted(stunt, roll)
  }
}

pub proof fn equivalent_boasts_get_the_same_price(one: Offer, other: Offer) {
  require every first: Roll {
    every second: Roll {
      one.stunt.is_landed_by(first, second) == other.stunt.is_landed_by(first, second)
    }
  }

  claim one.prize() == other.prize()
}

pub proof fn a_harder_stunt_never_pays_less(harder: Offer, easier: Offer) {
  require landings(harder.stunt) <= landings(easier.stunt)
  claim harder.prize() >= easier.prize()
}
