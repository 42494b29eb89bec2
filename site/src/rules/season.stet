// A whole game. A move that's made at the wrong time does nothing, so a second click or a stale
// tab is harmless.
//
// The moves are in season/, a subject to a file, each with the spec functions that its claims use.
// The claims below on `every method` cover all of them, and any that's added.
import json { Json }
import ./act { Act, Show }
import ./hand { Hand }
import ./pedlar { Ware }
import ./scraps { Scrap }
import ./tour { Ending, Town, shows_per_season }
import ./training { Trick }

part season/bill, season/chance, season/lessons, season/performance, season/sales, season/sleeve

pub type Phase = composing | performing(Act) | curtain_call

pub type Season {
  seed: Int,
  pub readonly hand: Hand,
  pub readonly has_free_swap: Bool,
  pub readonly sleeve: List<Trick>,
  pub readonly shows: List<Show>,
  pub readonly phase: Phase,
  // The pedlar's wares in this show. It's none until `write_down_stock` is called, as it is in a
  // save from before her time.
  stock: List<Ware>? = none,
  // What she has sold in this show, and what she has been paid in the whole season.
  sold: List<Ware> = [],
  spent: Int = 0,
  has_pocket: Bool = false,
}
  claim @sleeve.size <= sleeve_size(@has_pocket)
  // The purse is never overdrawn.
  claim @spent == 0 or 0 < @spent <= tour.surplus(@shows)
  claim if @phase is :curtain_call {
    1 <= @shows.size <= shows_per_season
  } else {
    @shows.size < shows_per_season
  }
  // Only cards that are up the sleeve get played.
  // allow(slow-guard): The inner loop is over four cards at most.
  claim if @phase is :performing(act) {
    every nudge in act.nudges { @sleeve.has(nudge.trick) }
  }
  // No move changes the throws that are still to come.
  claim every method { @seed == old @seed }
  // Only these moves change the shows, the sleeve and the bill.
  claim every method except [present] { @shows == old @shows }
  claim every method except [buy, present, start_next_show] { @sleeve == old @sleeve }
  claim every method except [toggle, move, clear_bill, buy, start_next_show] {
    @hand.bill == old @hand.bill
  }
  // The free swap isn't given back, or lost, in the middle of a show.
  claim every method except [use_free_swap, start_next_show] {
    @has_free_swap == old @has_free_swap
  }
  // No swap, free or bought, is used up when there's nothing to swap.
  claim every method {
    if (old @has_free_swap and not @has_free_swap)
        or (@sold.has(:second_swap) and not old @sold.has(:second_swap)) {
      has_unused_scrap(old self)
    }
  }
  claim every method except [use_free_swap, buy, start_next_show] {
    @hand.scraps == old @hand.scraps
  }
  // Only a purchase costs anything or brings the pocket, and nothing is refunded or taken back.
  claim every method except [buy] { @spent == old @spent and @has_pocket == old @has_pocket }
  claim every method except [buy, start_next_show] { @sold == old @sold }
  // Nothing that's done while composing changes what the pedlar has.
  claim every method except [present, start_next_show] { @wares() == old @wares() }
  // Nobody can get out of a stunt once it's announced, or reword it.
  claim every method except [play, take_back, present] {
    if old @phase is :performing(_) { identical(self, old self) }
  }
  // A season that has ended stays ended.
  claim every method {
    if old @phase is :curtain_call and tour.ending(old @shows) is not none {
      identical(self, old self)
    }
  }

// Saves know the free swap by its earlier name.
pub Season is Json { has_free_swap as "may_redraw" }
pub Phase is Json

pub fn Season.new(seed: Int) -> Season {
  claim result.seed == seed and result.shows.is_empty()
  claim result.phase is :composing and result.has_free_swap and result.hand.bill.is_empty()
  claim result.purse() == 0 and result.room() == 3
  claim result.stock is none and result.sold.is_empty()
  claim draws_only_for(seed, 0, [:dealing])

  var rng = generator(seed, 0, :dealing)
  Season {
    seed,
    hand: Hand.deal(edit rng),
    has_free_swap: true,
    sleeve: [:hop, :somersault],
    shows: [],
    phase: :composing,
  }
}

// The show that's being composed, performed or applauded.
pub fn Season.show_number(self) -> Int {
  if @phase is :curtain_call { @shows.size - 1 } else { @shows.size }
}

pub fn Season.town(self) -> Town { tour.town_of(@show_number()) }

pub fn Season.ending(self) -> Ending? { tour.ending(@shows) }
