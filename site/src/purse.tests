import test_tabs { css }
import ./rules/staging { different, red_beats_blue, show_of, staged, thrown, won_60 }
import ./visitor { click_each, finish, mute, open_with, purse, read_out, reopen_with }

with test_tabs

test "the purse fills with what's won beyond the rent, as each offer says, and travels on" {
  won_108 = show_of([different], [6, 1, 2, 3, 4])
  tab = open_with(staged())
  mute(tab)
  tab.click("Red shows a 6")
  expect purse(tab) == "0 crowns" and read_out(tab, ".purse-share") == "Nothing for the purse"

  reopen_with(tab, staged(shows: [won_60()]))
  tab.click("all five are different")
  expect purse(tab) == "0 crowns" and read_out(tab, ".prize") == "108 crowns"
  expect read_out(tab, ".purse-share") == "68 for the purse"

  reopen_with(
    tab,
    staged(shows: [won_60(), won_108], phase: thrown([red_beats_blue], [6, 1, 2, 3, 4])),
  )
  expect purse(tab) == "68 crowns" and read_out(tab, ".purse-share") == "24 for the purse"
  finish(tab, "Take a bow!")
  expect purse(tab) == "92 crowns"
  tab.click(css(".choices button:first-child"))
  expect tab.texts(css(".rent"))[..2] == ["Paid, won 192", "Won 0 of 400"]
  expect purse(tab) == "92 crowns"

  click_each(tab, ["Poster", "New season", "Start again"])
  expect purse(tab) == "0 crowns"
}
