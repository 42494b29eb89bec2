import json
import test_tabs { BrowserTab, TabStorageArea, css, open_tab, role, wait }
import ./rules/season { Season }
import ./rules/staging { red_six, show_of, staged, thrown }
import ./visitor { pick, read_out, record_shown }

with test_tabs

const notice = "Your saved season couldn’t be read, so this is a new one."

// It has one show behind it, and a stunt announced.
fn good_save() -> Text {
  won = show_of([red_six], [6, 1, 2, 3, 4])
  json.encode(staged(shows: [won], phase: thrown([red_six], [3, 2, 4, 2, 5])))
}

fn cut_short() -> Text { good_save().first_bytes(good_save().size - 40) }

// Earlier pages saved in :local.
fn open_saved(area: TabStorageArea, season: Str) -> BrowserTab {
  tab = open_tab("/")
  tab.store(area, "season", season)
  tab.store(area, "best_takings", "648")
  tab.reload()
  tab
}

fn alerts(tab: BrowserTab) -> List<Text> { tab.texts(role(:alert)) }

fn make_a_move(tab: BrowserTab) { tab.click(css(".scrap:first-child")) }

test "the page says that a save couldn't be read until the first move, and keeps the record" {
  set_time_limit(120s)
  better_odds = good_save().replace(`"ways":10077696`, `"ways":1679616`)
  tab = open_saved(
    each(TabStorageArea.unsent, TabStorageArea.local),
    each(cut_short(), better_odds),
  )
  expect alerts(tab) == [notice] and read_out(tab, "#bill h2") == "Itchfield, show 1 of 3"

  // None of these is a move.
  pick(tab, ["Sound", "Pedlar", "Close"])
  wait(10m)
  expect alerts(tab) == [notice]
  tab.reload()
  expect alerts(tab) == [notice]

  make_a_move(tab)
  bill = tab.texts(css(".slip"))
  expect alerts(tab) == [] and bill.size == 1
  tab.reload()
  expect alerts(tab) == [] and tab.texts(css(".slip")) == bill
  expect record_shown(tab) == "Your record is 648 crowns."
}

test "a first visit has no notice, and nor has a reload or a season that was asked for" {
  tab = open_tab("/")
  expect alerts(tab) == []
  tab.reload()
  expect alerts(tab) == []
  pick(tab, ["Poster", "New season", "Start again"])
  expect alerts(tab) == []
  tab.reload()
  expect alerts(tab) == []
}
