// What the claims in season.stet mean by chance, and by gaining a card.
part of season

// A throw is the first draw from a generator of its own. It's told nothing of the bill, the cards
// or how earlier shows went.
spec fn fated_roll(seed: Int, show_number: ShowCount, chance: Chance) -> Roll {
  var rng = random.stream(seed, stream_number(show_number, chance))
  number = rng.below(roll_count)
  roll_at(number)
}

// Each generator that a call makes, by whatever route, is this show's, for one of these uses.
spec fn draws_only_for(seed: Int, show_number: ShowCount, uses: [Chance]) -> Bool {
  random.new never called and every random.stream(from, number) returned _ {
    from == seed and any chance in uses { number == stream_number(show_number, chance) }
  }
}

// No show repeats another's throw, a second roll doesn't repeat the first, and no deal or lesson
// gives a throw away.
pub proof fn no_stream_is_shared(
  show: ShowCount,
  chance: Chance,
  other_show: ShowCount,
  other: Chance,
) {
  claim if stream_number(show, chance) == stream_number(other_show, other) {
    show == other_show and chance == other
  }
}

// A full sleeve gives up a card that it holds, and any other gives up nothing.
spec fn is_fair_trade(sleeve: [Trick], room: Int, given_up: Trick?) -> Bool {
  if sleeve.size < room {
    given_up is none
  } else {
    any held in sleeve { held == given_up }
  }
}

spec fn has_gained(before: [Trick], after: [Trick], card: Trick, given_up: Trick?) -> Bool {
  if given_up is some(gone) {
    after == before.filter(held => held != gone) + [card]
  } else {
    after == before + [card]
  }
}
