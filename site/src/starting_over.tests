import test_tabs { open_tab, wait }
import ./rules/season { Season }
import ./rules/staging { flop, staged, won_60 }
import ./stored { store_season, stored_record, stored_season }
import ./visitor { click_each, open_with }

with test_tabs

fn finished() -> Season {
  staged(shows: [won_60(), flop(), flop()], phase: :curtain_call)
}

test "one click beside See your poster doesn't throw the poster away" {
  tab = open_with(finished())
  tab.click("Start a new season")
  expect stored_season(tab) == finished()
  click_each(tab, ["Cancel", "See your poster"])
  expect tab.is_visible("Red shows a 6!")
}

test "a question that was left open doesn't end the season that another tab has started since" {
  tab = open_with(finished())
  click_each(tab, ["Poster", "New season"])
  other = open_tab("/")
  click_each(other, ["Poster", "New season", "Start again", "Swap unused scraps"])
  newer = stored_season(other)
  wait(1s)
  tab.click("Start again")
  expect stored_season(tab) == newer
}

test "a yes ends the season that was asked about, and no other" {
  set_time_limit(120s)
  way_in = each("Start a new season", "New season")
  is_heard = each(true, false)
  meanwhile = each(finished(), Season(2), staged(shows: finished().shows[..1].map(show => show)))
  tab = open_with(finished())
  if way_in == "New season" { tab.click("Poster") }
  tab.click(way_in)
  store_season(tab, meanwhile, is_heard: is_heard)
  wait(1s)
  tab.click("Start again")
  if meanwhile == finished() {
    expect stored_season(tab).shows.is_empty() and stored_record(tab) == "60"
  } else {
    expect stored_season(tab) == meanwhile and stored_record(tab) is none
  }
}
