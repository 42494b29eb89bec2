// Helpers that read and write the page's saves, so that no test has to say where those are.
import json
import test_tabs { BrowserTab, TabStorageArea }
import ./rules/season { Season }

// Which page a save is from.
pub table Saver | area: TabStorageArea {
  this_page     | :unsent
  earlier_page  | :local
}

const season_key = "season"
const record_key = "best_takings"

// The page takes each of these writes for another tab's. It misses one that isn't heard.
pub fn store_season(tab: BrowserTab, season: Season, is_heard: Bool = true) {
  store_text(tab, json.encode(season), is_heard: is_heard)
}

// Puts any text in the season's place.
pub fn store_text(tab: BrowserTab, save: Str, by: Saver = :this_page, is_heard: Bool = true) {
  tab.store(by.area, season_key, save, is_heard: is_heard)
}

pub fn store_record(tab: BrowserTab, won: Int, by: Saver = :this_page, is_heard: Bool = true) {
  tab.store(by.area, record_key, "{won}", is_heard: is_heard)
}

pub fn stored_season(tab: BrowserTab) -> Season {
  json.decode<Season>(stored_text(tab) else panic("no season is saved"))
}

pub fn stored_text(tab: BrowserTab, by: Saver = :this_page) -> Text? {
  tab.stored(by.area, season_key)
}

pub fn stored_record(tab: BrowserTab) -> Text? { tab.stored(Saver.this_page.area, record_key) }
