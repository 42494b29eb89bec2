// A tab that was frozen, or kept for the Back button, can miss what another tab has saved.
import test_tabs { css, role, wait }
import ./rules/staging { different, flop, red_six, staged, thrown, won_60 }
import ./rules/training { Nudge }
import ./stored { store_record, store_season, stored_record, stored_season }
import ./visitor { click_each, mute, open_with, pips, read_out }

with test_tabs

test "a stale tab doesn't announce a sentence that it wasn't showing" {
  tab = open_with(staged())
  mute(tab)
  tab.click("Red shows a 6")
  var newer = staged()
  newer.toggle(different)
  store_season(tab, newer, is_heard: false)
  tab.click("Announce it!")
  expect stored_season(tab) == newer and read_out(tab, ".sentence") == "All five are different!"

  // Now that it has caught up, the same click works.
  tab.click("Announce it!")
  expect stored_season(tab).phase is :performing(_)
}

test "a stale tab doesn't present a second roll that it hasn't shown" {
  var season = staged(phase: thrown([red_six, :twice_in_a_row], [6, 2, 6, 1, 6]))
  tab = open_with(season)
  mute(tab)
  season.present()
  store_season(tab, season, is_heard: false)
  tab.click("Now do it again!")
  expect stored_season(tab) == season and read_out(tab, ".which-roll") == "Second roll"
}

test "a stale tab doesn't play a card on fleas that have moved" {
  var season = staged(phase: thrown([red_six], [1, 2, 6, 1, 3]))
  tab = open_with(season)
  mute(tab)
  tab.click("Somersault")
  season.play(Nudge { trick: :hop, flea: :red })
  store_season(tab, season, is_heard: false)
  tab.click("Red, 1")
  expect stored_season(tab) == season and pips(tab) == [2, 2, 6, 1, 3]
}

test "a stale finale doesn't throw away the season that has been started since" {
  tab = open_with(staged(shows: [flop(), flop(), flop()], phase: :curtain_call))
  newer = staged(seed: 2, shows: [won_60()])
  store_season(tab, newer, is_heard: false)
  click_each(tab, ["Start a new season", "Start again"])
  expect stored_season(tab) == newer and read_out(tab, "#bill h2") == "Itchfield, show 2 of 3"
}

test "a stale tab doesn't lower the record" {
  tab = open_with(staged(shows: [won_60(), flop(), flop()], phase: :curtain_call))
  store_record(tab, 500, is_heard: false)
  click_each(tab, ["Start a new season", "Start again"])
  expect stored_record(tab) == "500"
}

test "a tab that can't save isn't taken for a stale one" {
  tab = open_with(staged())
  mute(tab)
  tab.set_storage_full(true)
  click_each(tab, ["Red shows a 6", "Red beats Blue", "Announce it!"])
  wait(2s)
  expect read_out(tab, ".sentence") == "Red shows a 6, and Red beats Blue!"
  expect tab.count(css("#present")) == 1 and tab.has_text(role(:alert), "save")
}
