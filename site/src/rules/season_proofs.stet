// What the claims in season.stet mean by chance, by gaining a card, and by a sale.
part of season

// A throw is the first draw from a generator of its own. It's told nothing of the bill, the cards
// or how earlier shows went.
spec fn fated_roll(seed: Int, show_number: ShowCount, chance: Chance) -> Roll {
  var rng = random.stream(seed, stream_number(show_number, chance))
  number = rng.below(roll_count)
  roll_at(number)
}

// Each generator that a call makes, by whatever route, is this show's, for one of these uses.
spec fn draws_only_for(seed: Int, show_number: ShowCount, uses: [Chance]) -> Bool {
  random.new never called and every random.stream(from, number) returned _ {
    from == seed and any chance in uses { number == stream_number(show_number, chance) }
  }
}

// No show repeats another's throw, a second roll doesn't repeat the first, and no deal or lesson
// gives a throw away.
pub proof fn no_stream_is_shared(
  show: ShowCount,
  chance: Chance,
  other_show: ShowCount,
  other: Chance,
) {
  claim if stream_number(show, chance) == stream_number(other_show, other) {
    show == other_show and chance == other
  }
}

// A full sleeve gives up a card that it holds, and any other gives up nothing.
spec fn is_fair_trade(sleeve: [Trick], room: Int, given_up: Trick?) -> Bool {
  if sleeve.size < room {
    given_up is none
  } else {
    any held in sleeve { held == given_up }
  }
}

spec fn has_gained(before: [Trick], after: [Trick], card: Trick, given_up: Trick?) -> Bool {
  if given_up is some(gone) {
    after == before.filter(held => held != gone) + [card]
  } else {
    after == before + [card]
  }
}

spec fn holds(season: Season, ware: Ware) -> Bool {
  match ware {
    :card(card) => season.sleeve.has(card)
    :boast(boast) => season.hand.scraps.has(:boast(boast))
    :swap => false
    :pocket => season.has_pocket
  }
}

spec fn has_unused_scrap(season: Season) -> Bool {
  any scrap in season.hand.scraps { not season.hand.bill.has(scrap) }
}

spec fn is_on_sale(season: Season, ware: Ware) -> Bool {
  season.phase is :composing
    and season.wares().has(ware)
    and not season.sold.has(ware)
    and not holds(season, ware)
    and if ware == :swap { not season.may_redraw and has_unused_scrap(season) }
}

spec fn makes_way(season: Season, purchase: Purchase) -> Bool {
  match purchase {
    :card(_, given_up) => is_fair_trade(season.sleeve, season.room(), given_up)
    :boast(_, gone) => season.hand.scraps.has(:boast(gone))
    :swap | :pocket => true
  }
}

// The buyer has gained just what was bought, and has lost just what made way for it.
spec fn is_delivered(before: Season, after: Season, purchase: Purchase) -> Bool {
  is_sleeve_right = match purchase {
    :card(card, given_up) => has_gained(before.sleeve, after.sleeve, card, given_up)
    else => after.sleeve == before.sleeve
  }

  is_hand_right = match purchase {
    :boast(fresh, gone) => is_replaced(before.hand, after.hand, :boast(gone), :boast(fresh))
    :swap => after.hand == swapped(before.hand, before.seed, before.shows.size)
      and after.hand.bill == before.hand.bill
    else => after.hand == before.hand
  }

  is_sleeve_right
    and is_hand_right
    and after.room() == if purchase is :pocket { 4 } else { before.room() }
}

spec fn is_replaced(before: Hand, after: Hand, gone: Scrap, fresh: Scrap) -> Bool {
  after.bill == before.bill.filter(scrap => scrap != gone)
    and not after.bill.has(fresh)
    and every place, scrap in before.scraps {
      after.scraps[place] == if scrap == gone { fresh } else { scrap }
    }
}

spec fn swapped(hand: Hand, seed: Int, show_number: ShowCount) -> Hand {
  var rng = random.stream(seed, stream_number(show_number, :second_swap))
  var after = hand
  after.replace_unused(edit rng)
  after
}
