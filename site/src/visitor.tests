// Helpers for the page's tests.
import json
import test_tabs { BrowserTab, css, open_blank_tab, open_tab, wait }
import ./rules/season { Season }
import ./rules/staging { flop, staged }

// Opens the page with this season saved in the browser.
pub fn open_with(season: Season) -> BrowserTab {
  tab = open_tab("/")
  reopen_with(tab, season)
  tab
}

pub fn reopen_with(tab: BrowserTab, season: Season) {
  tab.store(:unsent, "season", json.encode(season))
  tab.visit("/")
}

// Opens the page with this saved where earlier pages kept their season and their record.
pub fn open_with_old(season: Str, record: Int? = none) -> BrowserTab {
  tab = open_blank_tab()
  tab.store(:local, "season", season)
  if record is some(won) { tab.store(:local, "best_takings", "{won}") }
  tab.visit("/")
  tab
}

pub fn saved_season(tab: BrowserTab) -> Season {
  json.decode<Season>(tab.stored(:unsent, "season") else panic("no season is saved"))
}

pub fn pick(tab: BrowserTab, scraps: [Str]) {
  for scrap in scraps { tab.click(scrap) }
}

// The text of the one element that matches.
pub fn read_out(tab: BrowserTab, selector: Str) -> Text {
  [text] = tab.texts(css(selector)) else panic("{selector} doesn't match just one element")
  text
}

pub fn purse(tab: BrowserTab) -> Text { read_out(tab, "#stage .purse b") }

// Counts the pips that are drawn on each flea.
pub fn pips(tab: BrowserTab) -> List<Int> {
  ["red", "blue", "gold", "green", "violet"].map(name => tab.count(css(".seat-{name} .pip")))
}

// The record is shown only at a finale, so this puts one in the place of the season.
pub fn record_shown(tab: BrowserTab) -> Text {
  reopen_with(tab, staged(shows: [flop(), flop(), flop()], phase: :curtain_call))
  read_out(tab, ".record")
}

// Ends the show by this button, and waits for the audience to settle.
pub fn finish(tab: BrowserTab, button: Str) {
  tab.click(button)
  wait(1s)
}
