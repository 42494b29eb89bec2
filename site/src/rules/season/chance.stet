// Where a season's random numbers come from.
part of season

import random { Rng }
import ../dice { Roll, roll_at, roll_count }

// Each use of chance in each show has a generator of its own. So a reload changes nothing, and
// nothing that's announced can change how the fleas land.
type Chance = dealing | free_swap | first_throw | second_throw | lessons | stocking | second_swap

type ShowCount = Int where 0 <= it <= shows_per_season

// A saved season's throws depend on these numbers, so a new use of chance takes fresh ones.
table stream_number(show_number: ShowCount, chance: Chance) -> Int {
  _ | :dealing      => 5 * show_number
  _ | :free_swap    => 5 * show_number + 1
  _ | :first_throw  => 5 * show_number + 2
  _ | :second_throw => 5 * show_number + 3
  _ | :lessons      => 5 * show_number + 4
  _ | :stocking     => 100 + show_number
  _ | :second_swap  => 200 + show_number
}

// No show repeats another's throw, a second roll doesn't repeat the first, and no deal or lesson
// gives a throw away.
pub proof fn no_stream_is_shared(
  show: ShowCount,
  chance: Chance,
  other_show: ShowCount,
  other: Chance,
) {
  claim if stream_number(show, chance) == stream_number(other_show, other) {
    show == other_show and chance == other
  }
}

fn generator(seed: Int, show_number: ShowCount, chance: Chance) -> Rng {
  random.stream(seed, stream_number(show_number, chance))
}

fn Season.throw(self, chance: Chance) -> Roll {
  claim result == fated_roll(@seed, @shows.size, chance)

  var rng = generator(@seed, @shows.size, chance)
  roll_at(rng.below(roll_count))
}

// A throw is the first draw from a generator of its own. It's told nothing of the bill, the cards
// or how earlier shows went.
spec fn fated_roll(seed: Int, show_number: ShowCount, chance: Chance) -> Roll {
  var rng = random.stream(seed, stream_number(show_number, chance))
  number = rng.below(roll_count)
  roll_at(number)
}

// Each generator that a call makes, by whatever route, is this show's, for one of these uses.
spec fn draws_only_for(seed: Int, show_number: ShowCount, uses: [Chance]) -> Bool {
  random.new never called and every random.stream(from, number) returned _ {
    from == seed and any chance in uses { number == stream_number(show_number, chance) }
  }
}
