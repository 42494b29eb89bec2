import test_tabs { BrowserTab, css, wait }
import ./rules/scraps { Scrap }
import ./rules/staging { all_odd, four_alike, red_beats_blue, staged, thrown }
import ./visitor { finish, open_with, pick, read_out }

with test_tabs

// The sentence and the prize.
fn bill(tab: BrowserTab) -> List<Text> { [read_out(tab, ".sentence"), read_out(tab, ".prize")] }

fn checklist(tab: BrowserTab) -> List<Text> { tab.texts(css(".checklist li")) }

fn hand(tab: BrowserTab) -> List<Text> { tab.texts(css(".scrap .phrase")) }

test "padding is left out from the bill to the poster, and its scraps are still on the bill" {
  scraps: List<Text> = ["all five are odd", "not", "Red shows a 6"]

  // This seed's first throw is all odd.
  tab = open_with(staged(seed: 317))
  pick(tab, ["Sound", "all five are odd", "not", "Red shows a 6"])
  expect bill(tab) == ["All five are odd!", "320 crowns"]
  tab.click("Pedlar")
  expect read_out(tab, ".current-offer b") == "All five are odd!"
  expect read_out(tab, ".current-offer").contains("! 320 crowns, ")
  pick(tab, ["Close", "Swap unused scraps"])
  expect tab.texts(css(".slip")) == scraps and scraps.all(scrap => hand(tab).has(scrap))

  tab.click("Announce it!")
  wait(2s)
  expect bill(tab) == ["All five are odd!", "320 crowns"] and checklist(tab) == ["all five are odd"]
  finish(tab, "Take a bow!")
  expect checklist(tab) == ["all five are odd"]
  tab.click("Poster")
  expect read_out(tab, ".feat-line") == "All five are odd!"
  expect read_out(tab, ".feat-odds") == "1 in 32 · 320 crowns"
  pick(tab, ["Close", css(".choices button:first-child")])
  expect hand(tab).size == 8 and not scraps.any(scrap => hand(tab).has(scrap))
}

test "a refused sentence is shown whole" {
  tab = open_with(staged())
  pick(tab, ["all five are odd", "Red shows a 6", "Red beats Blue"])
  expect read_out(tab, ".struck") == "All five are odd, and Red shows a 6, and Red beats Blue!"
  expect read_out(tab, ".prize") == "Refused"
  tab.click("Remove Red shows a 6")
  expect tab.count(css(".struck")) == 0
}

test "the checklist gives the total only if what's shown mentions it" {
  tab = open_with(staged(phase: thrown([all_odd, :deny, :boast(:total_is(20))], [1, 3, 5, 1, 3])))
  expect checklist(tab) == ["all five are odd"]
  other = open_with(staged(phase: thrown([all_odd, :boast(:total_is(15))], [1, 3, 5, 1, 3])))
  expect checklist(other) == ["all five are odd", "the total is exactly 15", "The total is 13"]
}

test "a part that flops the stunt is shown, though the prize is the same without it" {
  tab = open_with(staged(phase: thrown([red_beats_blue, :deny, four_alike], [6, 1, 1, 1, 1])))
  expect bill(tab) == ["Red beats Blue, and no four are alike!", "24 crowns"]
  expect tab.texts(css(".checklist .false")) == ["no four are alike"]
  expect tab.is_visible("Accept the flop")
}
