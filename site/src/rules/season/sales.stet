// The purse, and what the pedlar sells for it. Her wares and prices are in ../pedlar.stet.
part of season

import ../pedlar { Purchase, Refusal, draw_wares, price }

pub fn Season.purse(self) -> Int {
  claim result == tour.surplus(@shows) - @spent and result >= 0

  tour.surplus(@shows) - @spent
}

// What's on the pedlar's cart in the show that's being composed, whether or not it's been sold.
pub fn Season.wares(self) -> List<Ware> {
  claim if @stock is none {
    every ware in result { ware == :pocket or not holds(self, ware) }
  }

  claim draws_only_for(@seed, @shows.size, [:stocking])

  if @stock is some(stock) { return stock }
  var rng = generator(@seed, @shows.size, :stocking)
  draw_wares(edit rng, @sleeve, @hand.scraps)
}

// Her wares are drawn from what wasn't held as the show began. So a swap or a purchase calls this
// before it changes what's held, or her cart would change with it. A move that forgot to would
// break Season's claim that the wares stay as they were.
fn Season.write_down_stock(edit self) {
  require @phase is :composing
  claim identical(self, Season { ..old self, stock: old @wares() })
  claim draws_only_for(@seed, @shows.size, [:stocking])

  @stock = @wares()
}

// This is none if the pedlar will sell the ware.
pub fn Season.refusal(self, ware: Ware) -> Refusal? {
  claim (result is none) == (is_on_sale(self, ware) and price(ware, @town()) <= @purse())

  // What she says is true.
  claim if result is some(:short(crowns)) {
    @purse() + crowns == price(ware, @town()) and crowns > 0
  }

  claim if result is some(:held) { holds(self, ware) }
  claim if result is some(:sold) { @sold.has(ware) }

  if @phase is not :composing or not @wares().has(ware) { return :not_on_sale }
  if @sold.has(ware) { return :sold }
  match ware {
    :card(card) if @sleeve.has(card) => return :held
    :boast(boast) if @hand.scraps.has(:boast(boast)) => return :held
    :pocket if @has_pocket => return :held
    :second_swap if @has_free_swap => return :free_swap_unused
    :second_swap if @hand.is_all_on_bill() => return :nothing_to_swap
    else => {}
  }

  shortfall = price(ware, @town()) - @purse()
  if shortfall > 0 { :short(shortfall) } else { none }
}

// Whether the purchase gives up a card or a boast that's held, just when it has to.
fn Season.has_way_for(self, purchase: Purchase) -> Bool {
  match purchase {
    :card(_, given_up) => @makes_room(given_up)
    :boast(_, in_place_of) => @hand.scraps.has(:boast(in_place_of))
    :second_swap | :pocket => true
  }
}

pub fn Season.buy(edit self, purchase: Purchase) {
  spec cost = price(purchase.ware(), old @town())
  spec is_sale =
    is_on_sale(old self, purchase.ware()) and cost <= old @purse() and makes_way(old self, purchase)

  // Whatever is on sale and affordable is sold, once, at this town's price. Anything else is free,
  // and changes nothing.
  claim if is_sale {
    @purse() == old @purse() - cost
      and @sold == old @sold + [purchase.ware()]
      and is_delivered(old self, self, purchase)
  } else {
    identical(self, old self)
  }

  // Nobody pays for what they have already, or comes away without what they paid for.
  claim if @spent != old @spent {
    not holds(old self, purchase.ware())
      and (purchase is :second_swap or holds(self, purchase.ware()))
  }

  claim @phase == old @phase
  claim draws_only_for(@seed, @shows.size, [:stocking, :second_swap])

  ware = purchase.ware()
  if @refusal(ware) is not none or not @has_way_for(purchase) { return }

  // Her wares depend on the sleeve and the hand, which are about to change.
  @write_down_stock()
  match purchase {
    :card(card, given_up) => @sleeve = @sleeve_with(card, given_up)
    :boast(boast, in_place_of) => @hand.replace_boast(in_place_of, boast)
    :second_swap => {
      var rng = generator(@seed, @shows.size, :second_swap)
      @hand.replace_unused(edit rng)
    }
    :pocket => @has_pocket = true
  }

  @sold.push(ware)
  @spent += price(ware, @town())
}

// The rest is what the claims mean by a sale. It repeats the code on purpose, so that one slip
// can't change both.

spec fn holds(season: Season, ware: Ware) -> Bool {
  match ware {
    :card(card) => season.sleeve.has(card)
    :boast(boast) => season.hand.scraps.has(:boast(boast))
    :second_swap => false
    :pocket => season.has_pocket
  }
}

spec fn is_on_sale(season: Season, ware: Ware) -> Bool {
  season.phase is :composing
    and season.wares().has(ware)
    and not season.sold.has(ware)
    and not holds(season, ware)
    and if ware == :second_swap { not season.has_free_swap and has_unused_scrap(season) }
}

spec fn makes_way(season: Season, purchase: Purchase) -> Bool {
  match purchase {
    :card(_, given_up) => is_room_made(season.sleeve, season.room(), given_up)
    :boast(_, gone) => season.hand.scraps.has(:boast(gone))
    :second_swap | :pocket => true
  }
}

// The buyer has gained just what was bought, and has lost just what made way for it.
spec fn is_delivered(before: Season, after: Season, purchase: Purchase) -> Bool {
  is_sleeve_right = match purchase {
    :card(card, given_up) => has_gained(before.sleeve, after.sleeve, card, given_up)
    else => after.sleeve == before.sleeve
  }

  is_hand_right = match purchase {
    :boast(fresh, gone) => is_replaced(before.hand, after.hand, :boast(gone), :boast(fresh))
    :second_swap => after.hand == swapped(before.hand, before.seed, before.shows.size)
      and after.hand.bill == before.hand.bill
    else => after.hand == before.hand
  }

  is_sleeve_right
    and is_hand_right
    and after.room() == if purchase is :pocket { 4 } else { before.room() }
}

spec fn is_replaced(before: Hand, after: Hand, gone: Scrap, fresh: Scrap) -> Bool {
  after.bill == before.bill.filter(scrap => scrap != gone)
    and not after.bill.has(fresh)
    and every place, scrap in before.scraps {
      after.scraps[place] == if scrap == gone { fresh } else { scrap }
    }
}

spec fn swapped(hand: Hand, seed: Int, show_number: ShowCount) -> Hand {
  var rng = random.stream(seed, stream_number(show_number, :second_swap))
  var after = hand
  after.replace_unused(edit rng)
  after
}
