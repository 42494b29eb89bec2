import json
import ./act { Show }
import ./boasts { Boast }
import ./pedlar { Purchase, Refusal, Ware }
import ./season { Season }
import ./staging {
  different, flop, red_six, show_of, staged, usual_stock, won_12960, won_498, won_60,
}
import ./tour { Ending, takings }

const two_pairs_for_red_six = Purchase.boast(:two_pairs, :shows(:red, 6))

test "a purchase that doesn't make room properly, or isn't on her cart, costs nothing" {
  roomy = staged(shows: [won_498()], stock: usual_stock)
  full = staged(sleeve: [:hop, :somersault, :duck], shows: [won_498()], stock: usual_stock)
  (before, purchase) = each<(Season, Purchase)>(
    (roomy, :card(:copycat, :hop)),
    (roomy, :card(:stand_tall, none)),
    (roomy, :boast(:two_pairs, :all_even)),
    (roomy, :boast(:all_even, :all_odd)),
    (roomy, :second_swap),
    (full, :card(:copycat, none)),
    (full, :card(:copycat, :trapeze)),
  )
  var season = copy before
  season.buy(purchase)
  expect season == before
}

test "a card that has been sold stays sold, even once it's given up" {
  var season = staged(shows: [won_498()], stock: usual_stock)
  season.buy(:card(:copycat, none))
  season.buy(:card(:seesaw, :copycat))
  expect season.sleeve == [:hop, :somersault, :seesaw] and season.purse() == 338
  expect season.refusal(:card(:copycat)) == Refusal.sold
}

test "a purse of 20 buys a boast and the second swap in Itchfield, and leaves 0" {
  var season = staged(shows: [won_60(), won_60()], stock: usual_stock)
  season.buy(two_pairs_for_red_six)
  season.use_free_swap()
  season.buy(:second_swap)
  expect season.purse() == 0 and season.refusal(:second_swap) == Refusal.sold
  expect season.refusal(:pocket) == Refusal.short(100)
}

test "the second swap is a fresh draw, and not the free swap's over again" {
  var repeats = 0
  for seed in 0..20 {
    var free = staged(seed: seed, shows: [won_498()])

    // This marks the free swap as used, under the name that saves give it, and swaps nothing.
    save = json.encode(free).replace(`"may_redraw":true`, `"may_redraw":false`)
    var bought = json.decode<Season>(save)
    free.use_free_swap()
    bought.buy(:second_swap)
    expect bought.hand != staged().hand
    if bought.hand == free.hand { repeats += 1 }
  }

  expect repeats == 0
}

test "she won't take money for a swap when every scrap is on the bill" {
  var season = staged(shows: [won_498()])
  season.use_free_swap()
  for scrap in copy season.hand.scraps { season.toggle(scrap) }

  season.buy(:second_swap)
  expect season.refusal(:second_swap) == Refusal.nothing_to_swap and season.purse() == 398
}

test "the purse pays no rent, and spending leaves the takings alone" {
  won_360 = show_of([red_six, :twice_in_a_row], [6, 1, 1, 1, 1])
  var season = staged(shows: [won_498(), flop(), flop(), won_360, flop()], stock: usual_stock)
  does_buy = each(false, true)
  if does_buy { season.buy(:card(:copycat, none)) }
  for scrap in [different, :twice_in_a_row] { season.toggle(scrap) }

  season.announce()
  season.present()
  expect season.ending() == Ending.run_out_of(:nippenham) and season.town().owed(season.shows) == 40
  expect takings(season.shows) == 858 and season.purse() == if does_buy { 278 } else { 398 }
}

fn first_boast(season: Season) -> Boast {
  :boast(boast) = season.hand.scraps[0] else panic("a hand begins with a boast")
  boast
}

// A purchase of this ware, which makes room if it has to.
fn purchase_of(ware: Ware, season: Season) -> Purchase {
  match ware {
    :card(card) => :card(card, if season.is_sleeve_full() { season.sleeve[0] } else { none })
    :boast(boast) => :boast(boast, first_boast(season))
    :second_swap => :second_swap
    :pocket => :pocket
  }
}

// Announces the first boast, tries to buy at every turn, and returns the first throw.
fn perform(edit season: Season) -> List<Int> {
  wares = season.wares()
  season.toggle(:boast(first_boast(season)))
  if season.hand.scraps.has(:within_two_tries) { season.toggle(:within_two_tries) }
  if season.hand.bill.size == 1 and season.hand.scraps.has(:twice_in_a_row) {
    season.toggle(:twice_in_a_row)
  }

  season.announce()
  :performing(act) = copy season.phase else panic("it wasn't announced")
  loop {
    before = copy season
    for ware in wares { season.buy(purchase_of(ware, season)) }

    expect season == before
    if season.phase is :curtain_call { return act.thrown.faces.map(face => Int(face)) }
    season.present()
  }
}

test "a season that buys everything has the same throws as one that buys nothing" {
  set_time_limit(120s)
  opening = staged(seed: each(0..6), shows: List.filled(each(1, 4, 7, 10), won_12960()))
  var thrifty = copy opening, lavish = copy opening
  while thrifty.phase is :composing and lavish.phase is :composing {
    lavish.use_free_swap()
    for ware in lavish.wares() { lavish.buy(purchase_of(ware, lavish)) }

    expect perform(edit thrifty) == perform(edit lavish)
    thrifty.start_next_show(none)
    lavish.start_next_show(none)
  }

  expect lavish.room() == 4 and lavish.shows.size >= opening.shows.size + 2
}

// A plain model of the purse and the prices, which shares no code with the rules. A card costs
// three tenths of the town's rent, the pocket all of it, and anything else a tenth.
const rents = [100, 400, 1200, 3000]

fn model_earnings(shows: [Show]) -> Int {
  var earned = 0
  for town, rent in rents {
    var won = 0
    for number, show in shows {
      if number / 3 == town and show.is_landed() { won += show.offer.prize() }
    }

    if won > rent { earned += won - rent }
  }

  earned
}

fn model_price(ware: Ware, show_number: Int) -> Int {
  tenths = match ware {
    :card(_) => 3
    :pocket => 10
    else => 1
  }

  rents[show_number / 3] * tenths / 10
}

type Move = buy(u8) | free_swap | perform

test "through any shopping, the purse and what she'll sell are as a plain model says" (
  seed: Int,
  start: u8,
  moves: [Move; 20],
) {
  set_time_limit(120s)
  win = if start < 128 { won_498() } else { won_12960() }
  var season = staged(seed: seed, shows: List.filled(1 + start % 3 * 3, win))
  var spent = 0, has_pocket = false, sold = List<Ware>(), wares = season.wares()
  for move in moves {
    if season.phase is not :composing { break }
    match move {
      :buy(place) => {
        ware = wares[place % 7]
        cost = model_price(ware, season.shows.size)
        is_sold = not sold.has(ware)
          and cost <= model_earnings(season.shows) - spent
          and match ware {
            :card(card) => not season.sleeve.has(card)
            :boast(boast) => not season.hand.scraps.has(:boast(boast))
            :second_swap => not season.has_free_swap
            :pocket => not has_pocket
          }

        season.buy(purchase_of(ware, season))
        if is_sold {
          spent += cost
          sold.push(ware)
          has_pocket = has_pocket or ware == :pocket
        }
      }
      :free_swap => season.use_free_swap()
      :perform => {
        _ = perform(edit season)
        season.start_next_show(none)
        (sold, wares) = ([], season.wares())
      }
    }

    expect season.purse() == model_earnings(season.shows) - spent and season.wares() == wares
    expect season.room() == if has_pocket { 4 } else { 3 }
    expect Set.of(season.hand.scraps).size == 8 and Set.of(season.sleeve).size == season.sleeve.size
  }

  expect json.decode<Season>(json.encode(season)) == season
}
