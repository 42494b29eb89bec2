import test_tabs { BrowserTab, css }
import ./roll_map
import ./rules/dice { Roll, roll_at }
import ./rules/playbook { Drills, Playbook }
import ./rules/staging { all_odd, four_alike, red_six, staged, thrown }
import ./rules/training { Trick }
import ./stored { store_season }
import ./visitor { click_each, mute, open_with }

with test_tabs

// Adds up the rectangles of a path such as "M34 0h2v1h-2z".
fn dots_lit(tab: BrowserTab, selector: Str) -> Int {
  path = tab.attribute(css(selector), "d") else panic("{selector} has no path")
  path.split('z').list().filter_map(box => box.cut('-').1?.to_int()).sum()
}

test "the ledger gives both his odds and the true ones, and lights a dot for each roll" {
  tab = open_with(staged())
  expect dots_lit(tab, "path.unlit") == 7776 and dots_lit(tab, "path.honest") == 0
  tab.click("Red shows a 6")

  // Hop and Somersault save a 1, a 2 or a 5.
  expect tab.texts(css(".tally b")) == ["1 in 6", "1 in 1.5"]
  expect tab.texts(css(".rolls"))
    == ["1,296 of 7,776 rolls", "3,888 more rolls can be nudged there"]
  expect tab.texts(css(".true-chance")) == ["67% with your cards"]
  expect dots_lit(tab, "path.honest") == 1296 and dots_lit(tab, "path.savable") == 3888

  // Red's sixes are the last panel.
  expect (tab.attribute(css("path.honest"), "d") else "").starts_with("M76 38h36")
}

test "better cards change the true odds, and never his" {
  tab = open_with(staged(sleeve: [:stand_tall]))
  click_each(tab, ["Red shows a 6", "twice in a row"])

  // One card covers everything but two misses, which leaves 11 of 36.
  expect tab.texts(css(".tally b")) == ["1 in 36", "1 in 3.2"]
  expect tab.is_visible("1,296 of 7,776 rolls, needed twice") and tab.is_visible("360 crowns")
}

test "the true odds count all three cards, on both of two tries" {
  tab = open_with(staged(twists: [:deny, :within_two_tries], sleeve: [:hop, :duck, :somersault]))
  click_each(tab, ["Red shows a 6", "within two tries"])

  // It takes all three cards to save a 3, and none save a 4. So one pair of tries in 36 is lost.
  expect tab.texts(css(".tally b")) == ["1 in 3.2", "almost certain"]
  expect tab.texts(css(".rolls"))
    == ["1,296 of 7,776 rolls, with two tries", "5,184 more rolls can be nudged there"]
  expect tab.texts(css(".true-chance")) == ["97% with your cards"]
}

// It takes one card to make each even flea odd, and Hop can't move a 6.
fn can_be_made_odd(roll: Roll) -> Bool {
  1 <= roll.faces.count(face => face % 2 == 0) <= 4 and roll.showing(6) < 4
}

test "the map uses all four cards" {
  cards: List<Trick> = [:hop, :somersault, :duck, :play_dead]
  tab = open_with(
    staged(sleeve: cards, phase: thrown([all_odd], [2, 4, 6, 2, 1]), has_pocket: true)
  )
  expect tab.attribute(css("path.savable"), "d")
    == roll_map.outline(number => can_be_made_odd(roll_at(number)))
}

test "an impossible stunt lights nothing" {
  tab = open_with(staged())
  click_each(tab, ["Red shows a 6", "all five are odd"])
  expect tab.texts(css(".tally b")) == ["impossible"] and tab.is_visible("0 of 7,776 rolls")
  expect dots_lit(tab, "path.honest") == 0 and dots_lit(tab, "path.savable") == 0
}

test "the marker follows a nudge" {
  tab = open_with(staged(phase: thrown([red_six], [5, 1, 2, 1, 3])))
  expect tab.attribute(css(".marker"), "transform") == "translate(40 39)"
  click_each(tab, ["Hop", "Red, 5"])
  expect tab.attribute(css(".marker"), "transform") == "translate(78 39)"
}

test "a card that has been played lights no dots, until it's taken back" {
  tab = open_with(staged(sleeve: [:hop], phase: thrown([red_six], [4, 1, 2, 1, 3])))
  mute(tab)
  click_each(tab, ["Hop", "Red, 4"])
  expect tab.is_visible("No card can save this roll. You’ll keep them all.")
  expect dots_lit(tab, "path.savable") == 0
  tab.click("Take back")
  expect dots_lit(tab, "path.savable") == 1296
}

test "after any nudges, the green dots are those of a sleeve that holds just the other cards" {
  set_time_limit(120s)
  first = each(0..Trick.all.size)
  sleeve = List.filled_by(3, place => Trick.all[(first + place) % Trick.all.size])
  var season = staged(sleeve: sleeve, phase: thrown([four_alike, red_six], [2, 3, 4, 5, 3]))
  tab = open_with(season)
  for trick in [sleeve[1], sleeve[0], sleeve[2]] {
    // The first that the fleas can do is played, and the rest are ignored.
    for nudge in trick.nudges() { season.play(nudge) }

    :performing(act) = season.phase else panic("the act is over")
    expect act.has_played(trick)
    store_season(tab, season)
    others = Playbook(act.offer.stunt, Drills(sleeve.filter(card => not act.has_played(card))))
    expect tab.attribute(css("path.savable"), "d")
      == roll_map.outline(number => others.prospect(number, []) == :savable)
  }
}
