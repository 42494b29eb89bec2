// A whole game. A move that's made at the wrong time does nothing, so a second click or a stale
// tab is harmless.
import json { Json }
import random { Rng }
import ./act { Act, Show }
import ./dice { Roll, roll_at, roll_count }
import ./hand { Hand }
import ./pedlar { Purchase, Refusal, Ware, draw_wares, price }
import ./quote { quote }
import ./scraps { Scrap, compose }
import ./tour { Ending, Town, shows_per_season }
import ./training { Nudge, Trick }

part season_proofs

fn sleeve_size(has_pocket: Bool) -> Int {
  if has_pocket { 4 } else { 3 }
}

pub type Phase = composing | performing(Act) | curtain_call

pub type Season {
  seed: Int,
  pub readonly hand: Hand,
  pub readonly may_redraw: Bool,
  pub readonly sleeve: List<Trick>,
  pub readonly shows: List<Show>,
  pub readonly phase: Phase,
  // The pedlar's wares depend on what was held as the show began, so they're written down here
  // before a move changes that. Until then this is none, as it is in a save from before her time.
  stock: List<Ware>? = none,
  // What she has sold in this show, and what she has been paid in the whole season.
  sold: List<Ware> = [],
  spent: Int = 0,
  has_pocket: Bool = false,
}
  claim @sleeve.size <= sleeve_size(@has_pocket)
  // The purse is never overdrawn.
  claim @spent == 0 or 0 < @spent <= tour.surplus(@shows)
  claim if @phase is :curtain_call {
    1 <= @shows.size <= shows_per_season
  } else {
    @shows.size < shows_per_season
  }
  // Only cards that are up the sleeve get played.
  // allow(slow-guard): The inner loop is over four cards at most.
  claim if @phase is :performing(act) {
    every nudge in act.nudges { @sleeve.has(nudge.trick) }
  }
  // No move changes the throws that are still to come.
  claim every method { @seed == old @seed }
  // Only these moves change the record, the sleeve and the bill.
  claim every method except [present] { @shows == old @shows }
  claim every method except [buy, present, start_next_show] { @sleeve == old @sleeve }
  claim every method except [toggle, move, clear_bill, buy, start_next_show] {
    @hand.bill == old @hand.bill
  }
  // The swap isn't given back, or lost, in the middle of a show.
  claim every method except [redraw, start_next_show] { @may_redraw == old @may_redraw }
  // No swap, free or bought, is used up when there's nothing to swap.
  claim every method {
    if (old @may_redraw and not @may_redraw) or (@sold.has(:swap) and not old @sold.has(:swap)) {
      has_unused_scrap(old self)
    }
  }
  claim every method except [redraw, buy, start_next_show] { @hand.scraps == old @hand.scraps }
  // Only a purchase costs anything or brings the pocket, and nothing is refunded or taken back.
  claim every method except [buy] { @spent == old @spent and @has_pocket == old @has_pocket }
  claim every method except [buy, start_next_show] { @sold == old @sold }
  // Nothing that's done while composing changes what the pedlar has.
  claim every method except [present, start_next_show] { @wares() == old @wares() }
  // Nobody can get out of a stunt once it's announced, or reword it.
  claim every method except [play, take_back, present] {
    if old @phase is :performing(_) { identical(self, old self) }
  }
  // A season that has ended stays ended.
  claim every method {
    if old @phase is :curtain_call and tour.ending(old @shows) is not none {
      identical(self, old self)
    }
  }

pub Season is Json
pub Phase is Json

// Each use of chance in each show has a generator of its own. So a reload changes nothing, and
// nothing that's announced can change how the fleas land.
type Chance = dealing | redrawing | first_throw | second_throw | lessons | stocking | second_swap

type ShowCount = Int where 0 <= it <= shows_per_season

// A saved season's throws depend on these numbers, so a new use of chance takes fresh ones.
table stream_number(show_number: ShowCount, chance: Chance) -> Int {
  _ | :dealing      => 5 * show_number
  _ | :redrawing    => 5 * show_number + 1
  _ | :first_throw  => 5 * show_number + 2
  _ | :second_throw => 5 * show_number + 3
  _ | :lessons      => 5 * show_number + 4
  _ | :stocking     => 100 + show_number
  _ | :second_swap  => 200 + show_number
}

fn generator(seed: Int, show_number: ShowCount, chance: Chance) -> Rng {
  random.stream(seed, stream_number(show_number, chance))
}

pub fn Season.new(seed: Int) -> Season {
  claim result.seed == seed and result.shows.is_empty()
  claim result.phase is :composing and result.may_redraw and result.hand.bill.is_empty()
  claim result.purse() == 0 and result.room() == 3
  claim result.stock is none and result.sold.is_empty()
  claim draws_only_for(seed, 0, [:dealing])

  var rng = generator(seed, 0, :dealing)
  Season {
    seed,
    hand: Hand.deal(edit rng),
    may_redraw: true,
    sleeve: [:hop, :somersault],
    shows: [],
    phase: :composing,
  }
}

fn Season.throw(self, chance: Chance) -> Roll {
  claim result == fated_roll(@seed, @shows.size, chance)

  var rng = generator(@seed, @shows.size, chance)
  roll_at(rng.below(roll_count))
}

// The show that's being composed, performed or applauded.
pub fn Season.show_number(self) -> Int {
  if @phase is :curtain_call { @shows.size - 1 } else { @shows.size }
}

pub fn Season.town(self) -> Town { tour.town_of(@show_number()) }

pub fn Season.ending(self) -> Ending? { tour.ending(@shows) }

pub fn Season.purse(self) -> Int {
  claim result == tour.surplus(@shows) - @spent and result >= 0

  tour.surplus(@shows) - @spent
}

// How many cards the sleeve can hold.
pub fn Season.room(self) -> Int { sleeve_size(@has_pocket) }

pub fn Season.toggle(edit self, scrap: Scrap) {
  // Until the stunt is announced, any scrap in the hand can go on the bill or come off it.
  claim if @phase is :composing and @hand.scraps.has(scrap) {
    @hand.bill.has(scrap) != old @hand.bill.has(scrap)
  }

  if @phase is :composing { @hand.toggle(scrap) }
}

pub fn Season.move(edit self, scrap: Scrap, before: Scrap?) {
  if @phase is :composing { @hand.move(scrap, before) }
}

pub fn Season.clear_bill(edit self) {
  if @phase is :composing { @hand.clear_bill() }
}

pub fn Season.redraw(edit self) {
  // There's one swap in a show, before the stunt is announced, and it needs a scrap off the bill.
  claim if old @phase is :composing and old @may_redraw and has_unused_scrap(old self) {
    not @may_redraw and @phase is :composing
  } else {
    identical(self, old self)
  }

  claim draws_only_for(@seed, @shows.size, [:redrawing, :stocking])

  if @phase is not :composing or not @may_redraw or @hand.is_all_on_bill() { return }
  @stock = @wares()
  var rng = generator(@seed, @shows.size, :redrawing)
  @hand.replace_unused(edit rng)
  @may_redraw = false
}

// What's on the pedlar's cart in the show that's being composed, whether or not it's been sold.
pub fn Season.wares(self) -> List<Ware> {
  claim if @stock is none {
    every ware in result { ware == :pocket or not holds(self, ware) }
  }

  claim draws_only_for(@seed, @shows.size, [:stocking])

  if @stock is some(stock) { return stock }
  var rng = generator(@seed, @shows.size, :stocking)
  draw_wares(edit rng, @sleeve, @hand.scraps)
}

// This is none if the pedlar will sell the ware.
pub fn Season.refusal(self, ware: Ware) -> Refusal? {
  claim (result is none) == (is_on_sale(self, ware) and price(ware, @town()) <= @purse())

  // What she says is true.
  claim if result is some(:short(crowns)) {
    @purse() + crowns == price(ware, @town()) and crowns > 0
  }

  claim if result is some(:held) { holds(self, ware) }
  claim if result is some(:sold) { @sold.has(ware) }

  if @phase is not :composing or not @wares().has(ware) { return :not_on_sale }
  if @sold.has(ware) { return :sold }
  match ware {
    :card(card) if @sleeve.has(card) => return :held
    :boast(boast) if @hand.scraps.has(:boast(boast)) => return :held
    :pocket if @has_pocket => return :held
    :swap if @may_redraw => return :free_swap_unused
    :swap if @hand.is_all_on_bill() => return :nothing_to_swap
    else => {}
  }

  shortfall = price(ware, @town()) - @purse()
  if shortfall > 0 { :short(shortfall) } else { none }
}

pub fn Season.buy(edit self, purchase: Purchase) {
  spec cost = price(purchase.ware(), old @town())
  spec is_sale =
    is_on_sale(old self, purchase.ware()) and cost <= old @purse() and makes_way(old self, purchase)

  // Whatever is on sale and affordable is sold, once, at this town's price. Anything else is free,
  // and changes nothing.
  claim if is_sale {
    @purse() == old @purse() - cost
      and @sold == old @sold + [purchase.ware()]
      and is_delivered(old self, self, purchase)
  } else {
    identical(self, old self)
  }

  // Nobody pays for what they have already, or comes away without what they paid for.
  claim if @spent != old @spent {
    not holds(old self, purchase.ware()) and (purchase is :swap or holds(self, purchase.ware()))
  }

  claim @phase == old @phase
  claim draws_only_for(@seed, @shows.size, [:stocking, :second_swap])

  ware = purchase.ware()
  if @refusal(ware) is not none { return }
  wares = @wares()
  match purchase {
    :card(card, given_up) => {
      if not @makes_room(given_up) { return }
      @sleeve = @sleeve_with(card, given_up)
    }
    :boast(boast, in_place_of) => {
      if not @hand.scraps.has(:boast(in_place_of)) { return }
      @hand.replace_boast(in_place_of, boast)
    }
    :swap => {
      var rng = generator(@seed, @shows.size, :second_swap)
      @hand.replace_unused(edit rng)
    }
    :pocket => @has_pocket = true
  }

  @stock = wares
  @sold.push(ware)
  @spent += price(ware, @town())
}

// Announces what's on the bill and throws the fleas, unless the ringmaster refuses it.
pub fn Season.announce(edit self) {
  // Whatever has been offered can be announced, on just those terms, and nothing else can.
  claim if old @phase is :composing and quote(@hand.bill) is :offered(quoted) {
    @phase is :performing(act) and act.offer == quoted
  } else {
    identical(self, old self)
  }

  claim if old @phase is :composing and @phase is :performing(act) {
    act.offer.stunt == compose(@hand.bill)
      and act.nudges.is_empty()
      and act.earlier is none
      and act.thrown == fated_roll(@seed, @shows.size, :first_throw)
  }

  if @phase is not :composing { return }
  :offered(offer) = quote(@hand.bill) else return
  @phase = :performing(Act(offer, @throw(:first_throw)))
}

pub fn Season.play(edit self, nudge: Nudge) {
  // Training never changes the sentence, its price, or what was thrown or presented.
  claim if old @phase is :performing(before) {
    @phase is :performing(after)
      and after.offer == before.offer
      and after.earlier == before.earlier
      and after.thrown == before.thrown
  }

  // A card that's up the sleeve and hasn't been played moves the fleas, if they can do it.
  claim if old @phase is :performing(before)
      and @sleeve.has(nudge.trick)
      and not before.has_played(nudge.trick)
      and nudge.applied_to(before.roll()) is some(nudged) {
    @phase is :performing(after)
      and after.nudges == before.nudges + [nudge]
      and after.roll() == nudged
  } else {
    identical(self, old self)
  }

  if not @sleeve.has(nudge.trick) { return }
  if edit @phase is :performing(act) { act.play(nudge) }
}

pub fn Season.take_back(edit self) {
  claim if old @phase is :performing(before) and before.nudges.last() is some(latest) {
    @phase is :performing(after)
      and after.nudges + [latest] == before.nudges
      and after.offer == before.offer
      and after.earlier == before.earlier
      and after.thrown == before.thrown
  } else {
    identical(self, old self)
  }

  if edit @phase is :performing(act) { act.take_back() }
}

// Shows the fleas to the audience. The cards that were played are used up only if they worked.
pub fn Season.present(edit self) {
  // Presenting always moves the show on, to a second roll or to the curtain.
  claim if old @phase is :performing(act) {
    if act.has_roll_to_come() { @phase is :performing(_) } else { @phase is :curtain_call }
  } else {
    identical(self, old self)
  }

  // The record gains the stunt that was announced, with its verdict, and earlier shows stay as they
  // were.
  claim if old @phase is :performing(act) and @phase is :curtain_call {
    @shows.last() is some(show)
      and @shows == old @shows + [show]
      and show.offer == act.offer
      and show.first == (act.earlier else act.roll())
      and show.last_roll() == act.roll()
      and show.is_landed() == act.offer.stunt.is_landed_by(act.earlier else act.roll(), act.roll())
  }

  // A second roll is for the same offer, and is a throw of its own, as the price assumes.
  claim if old @phase is :performing(act) and @phase is :performing(next) {
    next.offer == act.offer
      and next.earlier == act.roll()
      and next.thrown == fated_roll(@seed, @shows.size, :second_throw)
      and next.nudges.is_empty()
      and @shows == old @shows
  }

  // A card goes if it was played on a roll that came true, and every other card stays.
  claim if old @phase is :performing(act) {
    every trick: Trick {
      is_spent = act.offer.stunt.is_true_of(act.roll())
        and any nudge in act.nudges { nudge.trick == trick }
      @sleeve.has(trick) == (old @sleeve.has(trick) and not is_spent)
    }
  }

  :performing(act) = copy @phase else return
  sequel = act.present(@throw(:second_throw))
  if act.is_true() { @sleeve.retain(trick => not act.has_played(trick)) }
  match sequel {
    :roll_again(next) => @phase = :performing(next)
    :curtain(show) => {
      @shows.push(show)
      @phase = :curtain_call
    }
  }
}

pub fn Season.is_sleeve_full(self) -> Bool { @sleeve.size == @room() }

// A card is given up for a new one if the sleeve is full, and only then.
fn Season.makes_room(self, given_up: Trick?) -> Bool {
  if given_up is some(card) {
    @is_sleeve_full() and @sleeve.has(card)
  } else {
    not @is_sleeve_full()
  }
}

// What the sleeve would be after gaining a card.
pub fn Season.sleeve_with(self, card: Trick, given_up: Trick?) -> List<Trick> {
  @sleeve.filter(held => held != given_up) + [card]
}

// After each show the fleas may learn one of these.
pub fn Season.lessons(self) -> List<Trick> {
  claim every trick in result { not @sleeve.has(trick) }
  claim draws_only_for(@seed, @shows.size, [:lessons])

  if @phase is not :curtain_call { return [] }
  var rng = generator(@seed, @shows.size, :lessons)
  rng.sample(Trick.all.filter(trick => not @sleeve.has(trick)), 2)
}

pub fn Season.start_next_show(edit self, lesson: Trick?, given_up: Trick? = none) {
  spec may_go_on = old @phase is :curtain_call and tour.ending(old @shows) is none
  spec is_on_offer = if lesson is some(trick) {
    (old self).lessons().has(trick) and is_fair_trade(old @sleeve, old @room(), given_up)
  } else {
    true
  }

  // Each show starts with an empty bill and a swap of its own.
  claim if may_go_on and is_on_offer {
    @phase is :composing
      and @may_redraw
      and @stock is none
      and @sold.is_empty()
      and @hand.bill.is_empty()
      and if lesson is some(trick) {
        has_gained(old @sleeve, @sleeve, trick, given_up)
      } else {
        @sleeve == old @sleeve
      }
  } else {
    identical(self, old self)
  }

  claim draws_only_for(@seed, @shows.size, [:lessons, :dealing])

  if @phase is not :curtain_call or @ending() is not none { return }
  if lesson is some(trick) {
    if not @lessons().has(trick) or not @makes_room(given_up) { return }
    @sleeve = @sleeve_with(trick, given_up)
  }

  var rng = generator(@seed, @shows.size, :dealing)
  @hand.replace_used(edit rng)
  @may_redraw = true
  @stock = none
  @sold = []
  @phase = :composing
}
