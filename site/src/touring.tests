import test_tabs { BrowserTab, css, open_tab, wait }
import ./rules/staging { flop, red_six, show_of, staged, thrown, won_12960, won_498, won_60 }
import ./rules/training { Trick }
import ./visitor { click_each, finish, hand, mute, open_with, pips, read_out, reopen_with }

with test_tabs

test "the route shows what has been won in each town" {
  tab = open_with(staged(shows: [won_60(), flop(), won_60(), won_60()]))
  expect tab.texts(css(".rent")) == ["Paid, won 120", "Won 60 of 400", "Rent 1,200", "Rent 3,000"]
  expect (tab.attribute(css("[aria-current] .progress"), "style") else "").contains("width: 15%")
  expect read_out(tab, "[aria-current] .town") == "Nippenham"
  expect tab.count(css(".lamp.landed")) == 3 and tab.count(css(".lamp.flopped")) == 1
  expect read_out(tab, "#bill h2") == "Nippenham, show 2 of 3"
}

test "the bill says whether the prize would pay what's left of the rent" {
  tab = open_with(staged(shows: [won_60()]))
  expect read_out(tab, ".outlook") == "Rent owed: 40 crowns"
  tab.click("Red beats Blue")
  expect read_out(tab, ".outlook") == "16 short of the rent"
  click_each(tab, ["Red beats Blue", "Red shows a 6"])
  expect read_out(tab, ".outlook") == "Enough to pay the rent"
}

test "once the rent is paid, the bill says so, and the whole prize is for the purse" {
  tab = open_with(staged(shows: [won_498()]))
  expect read_out(tab, ".outlook") == "The rent here is paid"
  tab.click("Red shows a 6")
  expect read_out(tab, ".outlook") == "Rent’s paid, so go for glory"
  expect read_out(tab, ".purse-share") == "60 for the purse"
}

test "paying the rent leads on to the next town" {
  sleeve: List<Trick> = [:hop, :duck, :somersault]
  tab = open_with(
    staged(sleeve: sleeve, shows: [won_60(), flop()], phase: thrown([red_six], [6, 1, 1, 1, 1]))
  )
  finish(tab, "Take a bow!")
  expect tab.is_visible("On to Nippenham, where the rent is 400 crowns!")
  tab.click("Skip the lessons")
  expect read_out(tab, "#bill h2") == "Nippenham, show 1 of 3"
  expect read_out(tab, ".outlook") == "Rent owed: 400 crowns"
}

test "an unpaid rent ends the season, and a new one starts clean" {
  tab = open_with(staged(shows: [won_60(), flop()], phase: thrown([red_six], [3, 1, 1, 1, 1])))
  finish(tab, "Accept the flop")
  expect tab.is_visible("Run out of Itchfield, 40 crowns short of the rent.")
  expect read_out(tab, ".summary") == "You landed 1 of 3 stunts, and won 60 crowns."
  click_each(tab, ["Start a new season", "Start again"])
  expect read_out(tab, "#bill h2") == "Itchfield, show 1 of 3"
    and tab.count(css(".lamp.unplayed")) == 12
  expect tab.is_focused(css("#bill"))
}

test "paying the last rent is a triumph" {
  shows = List.filled(10, won_12960()) + [flop()]
  tab = open_with(staged(shows: shows, phase: thrown([red_six], [6, 1, 1, 1, 1])))
  finish(tab, "Take a bow!")
  expect tab.is_visible("A triumph! The Palace is on its feet.")
  expect read_out(tab, ".summary") == "You landed 11 of 12 stunts, and won 129,660 crowns."
}

test "the best season is remembered, and a worse one doesn't replace it" {
  poor = staged(shows: [won_60(), flop(), flop()], phase: :curtain_call)
  better =
    staged(shows: [won_60(), won_60(), won_60(), flop(), flop(), flop()], phase: :curtain_call)
  tab = open_with(poor)
  expect tab.count(css(".record")) == 0
  click_each(tab, ["Start a new season", "Start again"])
  reopen_with(tab, better)
  expect read_out(tab, ".record") == "That beats your record of 60 crowns."
  for _ in 0..2 {
    click_each(tab, ["Start a new season", "Start again"])
    reopen_with(tab, poor)
    expect read_out(tab, ".record") == "Your record is 180 crowns."
  }
}

test "a tie doesn't beat the record" {
  tab = open_with(staged(shows: [won_60(), flop(), flop()], phase: :curtain_call))
  mute(tab)
  click_each(tab, ["Start a new season", "Start again"])
  reopen_with(tab, staged(shows: [flop(), flop()], phase: thrown([red_six], [6, 1, 1, 1, 1])))
  finish(tab, "Take a bow!")
  expect read_out(tab, ".summary") == "You landed 1 of 3 stunts, and won 60 crowns."
  expect read_out(tab, ".record") == "Your record is 60 crowns."
}

test "a prize of exactly what's owed pays the rent" {
  won_40 = show_of([:boast(:is_odd(:red)), :boast(:is_odd(:blue))], [1, 1, 2, 3, 4])
  tab = open_with(staged(shows: [won_40, flop()], phase: thrown([red_six], [6, 1, 1, 1, 1])))
  expect read_out(tab, ".outlook") == "Enough to pay the rent"
  finish(tab, "Take a bow!")
  expect tab.texts(css(".rent"))[0] == "Paid, won 100"
  expect tab.is_visible("On to Nippenham, where the rent is 400 crowns!")
}

// Returns the hand that was dealt, and the first throw.
fn open_the_season(tab: BrowserTab) -> (List<Text>, List<Int>) {
  dealt = hand(tab)
  click_each(tab, [dealt[0], "Announce it!"])
  wait(2s)
  (dealt, pips(tab))
}

test "each visitor, and each new season, gets another hand and other dice" {
  set_time_limit(120s)
  tab = open_tab("/")
  var openings: List<(List<Text>, List<Int>)> = [
    open_the_season(tab),
    open_the_season(open_tab("/", browser: "phone")),
  ]
  for _ in 0..2 {
    click_each(tab, ["Poster", "New season", "Start again"])
    openings.push(open_the_season(tab))
  }

  expect Set.of(openings.map(opening => opening.0)).size == 4
  expect Set.of(openings.map(opening => opening.1)).size == 4
}
