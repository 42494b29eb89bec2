import test_tabs { BrowserTab, css, wait }
import ./rules/scraps { Scrap }
import ./rules/staging {
  all_odd, different, four_alike, red_beats_blue, red_matches_blue, red_odd, red_six, staged,
  thrown,
}
import ./rules/wording { scrap_words }
import ./visitor { click_each, finish, hand, mute, open_with, read_out, reopen_with }

with test_tabs

fn sentence_and_prize(tab: BrowserTab) -> List<Text> {
  [read_out(tab, ".sentence"), read_out(tab, ".prize")]
}

fn marked(tab: BrowserTab) -> List<Text> { tab.texts(css("li:has(.padding-mark) .slip")) }

fn checklist(tab: BrowserTab) -> List<Text> { tab.texts(css(".checklist li")) }

test "padding is left out from the bill to the poster, and its scraps are still on the bill" {
  scraps: List<Text> = ["all five are odd", "not", "Red shows a 6"]

  // This seed's first throw is all odd.
  tab = open_with(staged(seed: 317))
  mute(tab)
  click_each(tab, ["all five are odd", "not", "Red shows a 6"])
  expect sentence_and_prize(tab) == ["All five are odd!", "320 crowns"]
    and marked(tab) == ["not", "Red shows a 6"]
  tab.click("Pedlar")
  expect read_out(tab, ".current-offer b") == "All five are odd!"
  expect read_out(tab, ".current-offer").contains("! 320 crowns, ")
  click_each(tab, ["Close", "Swap unused scraps"])
  expect tab.texts(css(".slip")) == scraps and scraps.all(scrap => hand(tab).has(scrap))

  tab.click("Announce it!")
  wait(2s)
  expect sentence_and_prize(tab) == ["All five are odd!", "320 crowns"]
    and checklist(tab) == ["all five are odd"]
  finish(tab, "Take a bow!")
  expect checklist(tab) == ["all five are odd"] and not tab.is_visible("adds nothing")
  tab.click("Poster")
  expect read_out(tab, ".feat-line") == "All five are odd!"
  expect read_out(tab, ".feat-odds") == "1 in 32 · 320 crowns"
  click_each(tab, ["Close", css(".choices button:first-child")])
  expect hand(tab).size == 8 and not scraps.any(scrap => hand(tab).has(scrap))
}

test "the marks follow each change, for screen readers too" {
  tab = open_with(staged())
  click_each(tab, ["all five are odd", "not", "Red shows a 6"])
  expect tab.texts(css(".padding-mark")) == ["adds nothing", "adds nothing"]
  expect tab.attribute("Remove not", "aria-description") == "adds nothing"
  expect tab.attribute("Remove all five are odd", "aria-description") is none
  tab.click("Remove all five are odd")
  expect sentence_and_prize(tab) == ["Red does not show a 6!", "12 crowns"]
    and marked(tab).is_empty()
  expect tab.attribute("Remove not", "aria-description") is none
}

test "a marked scrap can be removed, and gibberish gets no marks" {
  tab = open_with(staged())
  click_each(tab, ["all five are odd", "not", "Red shows a 6", "Remove Red shows a 6"])
  expect tab.is_visible("“Not” needs a boast right after it.") and marked(tab).is_empty()
  expect tab.texts(css(".slip")) == ["all five are odd", "not"]
}

test "a bill with no padding gets no marks" {
  tab = open_with(staged())
  click_each(tab, ["Red shows a 6", "all five are different"])
  expect sentence_and_prize(tab) == ["Red shows a 6, and all five are different!", "648 crowns"]
  expect marked(tab).is_empty()
}

// Picks these scraps, from a hand that holds every one that the tests below need.
fn open_and_pick(scraps: [Str]) -> BrowserTab {
  boasts: List<Scrap> = [
    red_six,
    :boast(:shows(:blue, 6)),
    red_matches_blue,
    :boast(:run(3)),
    :boast(:run(5)),
    different,
    red_beats_blue,
    :boast(:beats_all(:red)),
    all_odd,
    red_odd,
  ]
  tab = open_with(
    staged(boasts: boasts.sorted_by(boast => not scraps.has(scrap_words(boast)))[..6], twists: [
      :or_else, :twice_in_a_row,
    ])
  )
  click_each(tab, scraps)
  tab
}

test "a marked scrap that's dragged to the front passes its mark to the last part" {
  tab = open_and_pick(["Red shows a 6", "Blue shows a 6", "Red matches Blue"])
  expect sentence_and_prize(tab) == ["Red shows a 6, and Blue shows a 6!", "360 crowns"]
  expect marked(tab) == ["Red matches Blue"]
  tab.drag(css(".slip", text: "Red matches Blue"), css(".slip", text: "Red shows a 6"))
  wait(1s)
  expect sentence_and_prize(tab) == ["Red matches Blue, and Red shows a 6!", "360 crowns"]
  expect marked(tab) == ["Blue shows a 6"]
}

test "two parts can be marked at once" {
  tab = open_and_pick([
    "there is a run of three",
    "there is a run of five",
    "all five are different",
  ])
  expect sentence_and_prize(tab) == ["There is a run of five!", "324 crowns"]
  expect marked(tab) == ["there is a run of three", "all five are different"]
}

test "a count of tries isn't marked, wherever it stands" {
  var scraps: List<Str> = ["Red beats Blue", "Red beats all the others"]
  scraps.insert(each(0..=2), "twice in a row")
  tab = open_and_pick(scraps)
  expect sentence_and_prize(tab) == ["Twice in a row: Red beats all the others!", "630 crowns"]
  expect marked(tab) == ["Red beats Blue"]
}

test "an either is marked whole, or not at all" {
  tab = open_and_pick(["all five are odd", "Red is odd", "or", "Red beats Blue"])
  expect sentence_and_prize(tab) == ["All five are odd!", "320 crowns"]
  expect marked(tab) == ["Red is odd", "or", "Red beats Blue"]
  click_each(tab, ["Clear", "all five are odd", "or", "Red is odd"])
  expect sentence_and_prize(tab)
    == ["Either all five are odd or Red is odd (or both)!", "20 crowns"]
  expect marked(tab).is_empty()
}

test "a refused sentence is shown whole, with no marks" {
  tab = open_with(staged())
  click_each(tab, ["all five are odd", "Red shows a 6", "Red beats Blue"])
  expect read_out(tab, ".struck") == "All five are odd, and Red shows a 6, and Red beats Blue!"
  expect read_out(tab, ".prize") == "Refused" and marked(tab).is_empty()
  tab.click("Remove Red shows a 6")
  expect tab.count(css(".struck")) == 0
}

test "the checklist gives the total only if what's shown mentions it" {
  tab = open_with(staged(phase: thrown([all_odd, :deny, :boast(:total_is(20))], [1, 3, 5, 1, 3])))
  expect checklist(tab) == ["all five are odd"]
  other = open_with(staged(phase: thrown([all_odd, :boast(:total_is(15))], [1, 3, 5, 1, 3])))
  expect checklist(other) == ["all five are odd", "the total is exactly 15", "The total is 13"]
}

test "a part that flops the stunt is shown, though the prize is the same without it" {
  tab = open_with(staged())
  click_each(tab, ["Red beats Blue", "not", "at least four are alike"])
  expect marked(tab).is_empty()
  reopen_with(tab, staged(phase: thrown([red_beats_blue, :deny, four_alike], [6, 1, 1, 1, 1])))
  expect sentence_and_prize(tab) == ["Red beats Blue, and no four are alike!", "24 crowns"]
  expect tab.texts(css(".checklist .false")) == ["no four are alike"]
  expect tab.is_visible("Accept the flop")
}

test "How to play explains the mark" {
  tab = open_with(staged())
  tab.click("How to play")
  expect tab.has_text(
    css("dialog"),
    "A scrap is marked “adds nothing” if the others say it already.",
  )
}
