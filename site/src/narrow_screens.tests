// The page on a phone, and at 400% zoom, where a window that's 1,280 pixels wide leaves 305 beside
// its scroll bar.
import test_tabs { BoundingBox, BrowserTab, css, wait }
import ./rules/scraps { Scrap }
import ./rules/season { Phase }
import ./rules/staging {
  all_odd, different, jackpot, red_beats_blue, red_matches_blue, red_odd, red_six, staged,
}
import ./rules/training { Trick }
import ./visitor {
  click_each, finish, mute, open_with, purse, read_out, reopen_with, sleeve, with_398_to_spend,
}

with test_tabs

fn is_inside(part: BoundingBox, whole: BoundingBox) -> Bool {
  whole.x <= part.x
    and part.x + part.width <= whole.x + whole.width
    and whole.y <= part.y
    and part.y + part.height <= whole.y + whole.height
}

fn expect_it_fits(tab: BrowserTab) {
  expect not tab.overflows_horizontally(css("html"))
  page = tab.bounding_box(css("html"))
  stops = tab.bounding_boxes(css(".stop"))
  lamps = tab.bounding_boxes(css(".lamp"))
  expect lamps.size == 12 and stops.all(stop => is_inside(stop, page))
  for at, lamp in lamps { expect lamp.width >= 10.0 and is_inside(lamp, stops[at / 3]) }

  expect not tab.overflows_horizontally(css(".stop[aria-current]"))
  for words in tab.bounding_boxes(css("[aria-current] :is(.town, .rent)")) {
    expect stops.any(stop => is_inside(words, stop))
    expect not lamps.any(lamp => lamp.overlaps(words))
  }
}

test "at 400% zoom the page doesn't scroll sideways, and the tour is whole" {
  set_time_limit(120s)
  (played, winnings) = each((0, "Won 0 of 100"), (4, "Paid, won 604,661,760"))
  tab = open_with(staged(shows: List.filled(played, jackpot())))
  tab.resize(305, 700)
  expect read_out(tab, "[aria-current] .rent") == winnings
  expect_it_fits(tab)
  click_each(tab, ["at least four are alike", "Announce it!"])
  wait(2s)
  expect_it_fits(tab)
  finish(tab, "Accept the flop")
  expect tab.count(css("#lesson-prompt")) == 1
  expect_it_fits(tab)
}

test "the tour is whole at any width, in every town, however much has been won" {
  set_time_limit(5m)
  (won_here, phase) = each((0, Phase.composing), (3, Phase.curtain_call))
  played = each(0, 3, 6, 9) + won_here
  tab = open_with(staged(shows: List.filled(played, jackpot()), phase: phase))

  // The layout is tightest just past each width at which the styles change.
  for width in [305, 320, 335, 351, 360, 375, 381, 420, 641, 761, 1001, 1181, 1280] {
    tab.resize(width, 700)
    expect_it_fits(tab)
  }
}

test "every screen fits at 400% zoom, with the largest figures and a full sleeve" {
  set_time_limit(5m)
  tab = open_with(
    staged(
      boasts: [:boast(:alike(5))] + staged().hand.scraps[..5].map(scrap => scrap),
      sleeve: [:hop, :somersault, :duck, :seesaw],
      shows: List.filled(10, jackpot()),
      has_pocket: true,
    )
  )
  tab.resize(305, 700)
  click_each(tab, ["at least five are alike", "Red shows a 6", "twice in a row"])
  for press in [
    "How to play",
    "On with the show",
    "Pedlar",
    css(".trick-ware:first-child .buy"),
    "Close",
    "Announce it!",
    "Accept the flop",
    css(".choices button:first-child"),
    "Give up Hop",
    "at least four are alike",
    "Announce it!",
    "Accept the flop",
    "See your poster",
  ] {
    tab.click(press)
    wait(2s)
    expect_it_fits(tab)
    expect not tab.overflows_horizontally(css("#bill, dialog"))
  }
}

test "any card fits at 400% zoom, as a lesson beside the widest" {
  set_time_limit(5m)
  tab = open_with(staged())
  tab.resize(305, 700)
  var beside_somersault = Set<Trick>()
  for seed in 0..1000 {
    season = staged(seed: seed, sleeve: [], shows: [jackpot()], phase: :curtain_call)
    [:somersault, other] = season.lessons() else continue
    if beside_somersault.has(other) { continue }
    beside_somersault.add(other)
    reopen_with(tab, season)
    expect not tab.overflows_horizontally(css("html"))
  }

  expect beside_somersault.size == Trick.all.size - 1
}

test "a long bill with a huge prize fits a small phone" {
  tab = open_with(staged(twists: [:or_else, :twice_in_a_row]))
  tab.resize(340, 700)
  click_each(tab, ["all five are different", "or", "at least four are alike", "Red beats Blue"])
  click_each(tab, ["all five are odd", "twice in a row"])
  expect read_out(tab, ".prize") == "16,796,160 crowns"
  expect not tab.overflows_horizontally(css("html"))
    and not tab.overflows_horizontally(css("#bill"))
  tab.click("Announce it!")
  wait(2s)
  expect not tab.overflows_horizontally(css("html"))
    and not tab.overflows_horizontally(css("#bill"))
}

test "marks fit a small phone, and make their scraps no taller" {
  boasts: List<Scrap> = [all_odd, red_odd, red_beats_blue, red_six, red_matches_blue, different]
  tab = open_with(staged(boasts: boasts, twists: [:or_else, :twice_in_a_row]))
  click_each(tab, ["all five are odd", "Red is odd", "or", "Red beats Blue", "twice in a row"])
  tab.resize(340, 700)
  expect tab.texts(css("li:has(.padding-mark) .slip")).size == 3
  expect not tab.overflows_horizontally(css("html, #bill, #bill li"))
  boxes = tab.bounding_boxes(css("#bill li"))
  expect boxes.size == 5 and boxes.all(box => box.height == boxes[0].height)
}

test "on a phone, a long sentence leaves the fleas and the button that presents them in sight" {
  set_time_limit(120s)
  cards = each<List<Trick>>([:hop, :somersault], [:hop, :somersault, :seesaw, :copycat])
  tab = open_with(staged(twists: [:or_else, :twice_in_a_row], sleeve: cards, has_pocket: true))
  tab.resize(390, 844)
  mute(tab)
  click_each(tab, ["all five are different", "or", "at least four are alike", "Red beats Blue"])
  click_each(tab, ["all five are odd", "twice in a row", "Announce it!"])
  wait(2s)
  for _ in 0..2 {
    for part in ["#flea-red", "#sleeve", "#present"] {
      box = tab.bounding_box(css(part))
      expect box.y >= 0.0 and box.y + box.height <= 844.0
    }

    expect not tab.bounding_box(css("#present")).overlaps(tab.bounding_box(css("#sleeve")))
    tab.visit("/")
  }
}

test "the cart fits a phone, and no double click goes on to press what appears under it" {
  set_time_limit(120s)
  (width, height) = each((340, 700), (390, 844), (1280, 800))
  tab = with_398_to_spend(sleeve: [:hop, :somersault, :duck])
  tab.resize(width, height)
  for button in [
    "Pedlar",
    "Buy Seesaw for 30 crowns",
    "Give up Duck",
    "Buy there is a run of four for 10 crowns",
    "Cancel",
    "Buy two different numbers repeat for 10 crowns",
    "Replace all five are odd",
  ] {
    tab.double_click(button)
    wait(1s)
    cart = tab.bounding_box(css(".cart"))
    expect cart.x >= 0.0 and cart.x + cart.width <= F64(width)
    expect cart.y >= 0.0 and cart.y + cart.height <= F64(height)
    expect not tab.overflows_horizontally(css(".cart, .cart li"))
  }

  tab.tap("Close")
  expect purse(tab) == "358 crowns" and sleeve(tab) == ["Hop", "Somersault", "Seesaw"]
  expect not tab.overflows_horizontally(css("html"))
}

test "the largest purse, the cart and the button that opens it fit any screen" {
  set_time_limit(120s)
  tab = open_with(staged(shows: List.filled(11, jackpot())))
  expect purse(tab) == "6,651,274,660 crowns"
  for width in [340, 390, 700] {
    tab.resize(width, 700)
    expect not tab.overflows_horizontally(css("#stage, .heading-row"))
    tab.click("Pedlar")
    expect not tab.overflows_horizontally(css(".cart, .cart li"))
    tab.click("Close")
  }
}
