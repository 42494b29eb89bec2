import json
import test_tabs { open_tab, wait }
import ./rules/season { Season }
import ./rules/staging { flop, staged, won_60 }
import ./visitor { open_with, pick, saved_season }

with test_tabs

fn finished() -> Season {
  staged(shows: [won_60(), flop(), flop()], phase: :curtain_call)
}

test "one click beside See your poster doesn't throw the poster away" {
  tab = open_with(finished())
  tab.click("Start a new season")
  expect saved_season(tab) == finished()
  pick(tab, ["Cancel", "See your poster"])
  expect tab.is_visible("Red shows a 6!")
}

test "a question that was left open doesn't end the season that another tab has started since" {
  tab = open_with(finished())
  pick(tab, ["Poster", "New season"])
  other = open_tab("/")
  pick(other, ["Poster", "New season", "Start again", "Swap unused scraps"])
  newer = saved_season(other)
  wait(1s)
  tab.click("Start again")
  expect saved_season(tab) == newer
}

test "a yes ends the season that was asked about, and no other" {
  set_time_limit(120s)
  way_in = each("Start a new season", "New season")
  is_heard = each(true, false)
  meanwhile = each(finished(), Season(2), staged(shows: finished().shows[..1].map(show => show)))
  tab = open_with(finished())
  if way_in == "New season" { tab.click("Poster") }
  tab.click(way_in)
  tab.store(:unsent, "season", json.encode(meanwhile), is_heard: is_heard)
  wait(1s)
  tab.click("Start again")
  if meanwhile == finished() {
    expect saved_season(tab).shows.is_empty() and tab.stored(:unsent, "best_takings") == "60"
  } else {
    expect saved_season(tab) == meanwhile and tab.stored(:unsent, "best_takings") is none
  }
}
