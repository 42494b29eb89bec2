// What the pedlar sells, and for how much.
import json { Json }
import random { Rng }
import ./boasts { Boast }
import ./deck
import ./scraps { Scrap }
import ./tour { Town }
import ./training { Trick }

const cards_stocked = 3
const boasts_stocked = 2

pub type Ware = card(Trick) | boast(Boast) | second_swap | pocket

// Saves know the second swap by its earlier name.
pub Ware is Json { second_swap as "swap" }

// A ware, with whatever makes way for it.
pub type Purchase =
  | card(Trick, given_up: Trick?)
  | boast(Boast, in_place_of: Boast)
  | second_swap
  | pocket

pub fn Purchase.ware(self) -> Ware {
  match self {
    :card(card, _) => :card(card)
    :boast(boast, _) => :boast(boast)
    :second_swap => :second_swap
    :pocket => :pocket
  }
}

// Why she won't sell a ware.
pub type Refusal =
  | not_on_sale
  | sold
  | held
  | free_swap_unused
  | nothing_to_swap
  | short(crowns: Int)

pub table price(ware: Ware, town: Town) -> Int {
  :card(_)                  | :itchfield => 30
  :card(_)                  | :nippenham => 120
  :card(_)                  | :scratchby => 360
  :card(_)                  | :palace    => 900
  :boast(_) or :second_swap | :itchfield => 10
  :boast(_) or :second_swap | :nippenham => 40
  :boast(_) or :second_swap | :scratchby => 120
  :boast(_) or :second_swap | :palace    => 300
  :pocket                   | :itchfield => 100
  :pocket                   | :nippenham => 400
  :pocket                   | :scratchby => 1200
  :pocket                   | :palace    => 3000
}

// Her wares for one show, given what's held as it begins.
pub fn draw_wares(edit rng: Rng, sleeve: [Trick], scraps: [Scrap]) -> List<Ware> {
  claim every card: Trick {
    if result.has(:card(card)) { not sleeve.has(card) }
  }

  claim every boast: Boast {
    if result.has(:boast(boast)) { not scraps.has(:boast(boast)) }
  }

  claim result.has(:second_swap) and result.has(:pocket)

  cards = rng.sample(Trick.all.filter(trick => not sleeve.has(trick)), cards_stocked)
  var wares = cards.map(card => Ware.card(card)), taken: List<Scrap> = scraps
  for _ in 0..boasts_stocked {
    invariant every scrap in scraps { taken.has(scrap) }
    invariant every ware in wares {
      if ware is :boast(stocked) { not scraps.has(:boast(stocked)) }
    }

    :boast(boast) = deck.draw_boast(edit rng, taken) else panic("a twist was drawn for a boast")
    taken.push(:boast(boast))
    wares.push(:boast(boast))
  }

  wares + [:second_swap, :pocket]
}
