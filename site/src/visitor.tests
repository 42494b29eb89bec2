// Helpers for the page's tests.
import test_tabs { BrowserTab, css, open_blank_tab, open_tab, wait }
import ./rules/season { Season }
import ./rules/staging { flop, staged, usual_stock, won_498 }
import ./rules/training { Trick }
import ./stored { Saver, store_record, store_season, store_text }

// Opens the page with this season saved in the browser.
pub fn open_with(season: Season) -> BrowserTab {
  tab = open_tab("/")
  reopen_with(tab, season)
  tab
}

pub fn reopen_with(tab: BrowserTab, season: Season) {
  store_season(tab, season)
  tab.visit("/")
}

// Opens the page with this text in the place of a season, and perhaps with a record.
pub fn open_saved(save: Str, by: Saver, record: Int? = none) -> BrowserTab {
  // A test can write this page's saves only once it's open. An earlier page's are there before
  // that.
  tab = if by == :this_page { open_tab("/") } else { open_blank_tab() }
  store_text(tab, save, by: by)
  if record is some(won) { store_record(tab, won, by: by) }
  tab.visit("/")
  tab
}

// Opens Itchfield's second show, with "At least four are alike!" on the bill.
pub fn with_398_to_spend(sleeve: List<Trick> = [:hop, :somersault]) -> BrowserTab {
  tab = open_with(staged(sleeve: sleeve, shows: [won_498()], stock: usual_stock))
  mute(tab)
  tab.click("at least four are alike")
  tab
}

// The simulated browser can't play a note, so a test that strikes up the band is moved to Chromium,
// which is far slower. A test that throws, nudges or presents the fleas can mute it first.
pub fn mute(tab: BrowserTab) { tab.click("Sound") }

pub fn click_each(tab: BrowserTab, targets: [Str]) {
  for target in targets { tab.click(target) }
}

// The text of the one element that matches.
pub fn read_out(tab: BrowserTab, selector: Str) -> Text {
  [text] = tab.texts(css(selector)) else panic("{selector} doesn't match just one element")
  text
}

pub fn purse(tab: BrowserTab) -> Text { read_out(tab, "#stage .purse b") }

pub fn hand(tab: BrowserTab) -> List<Text> { tab.texts(css(".scrap .phrase")) }

pub fn sleeve(tab: BrowserTab) -> List<Text> { tab.texts(css("#sleeve b")) }

// Counts the pips that are drawn on each flea.
pub fn pips(tab: BrowserTab) -> List<Int> {
  ["red", "blue", "gold", "green", "violet"].map(name => tab.count(css(".seat-{name} .pip")))
}

// The record is shown only at a finale, so this puts one in the place of the season.
pub fn record_shown(tab: BrowserTab) -> Text {
  reopen_with(tab, staged(shows: [flop(), flop(), flop()], phase: :curtain_call))
  read_out(tab, ".record")
}

// Ends the show by this button, and waits for the audience to settle.
pub fn finish(tab: BrowserTab, button: Str) {
  tab.click(button)
  wait(1s)
}

// Does all that the trainer says, if there's a hint to be had, and returns how many cards that
// took. A hint is such as "Play Stand Tall on Red." or "Play Copycat on Red, then Blue."
pub fn follow_hints(tab: BrowserTab) -> ignorable Int {
  if not tab.is_visible("Tell me how") { return 0 }
  tab.click("Tell me how")
  var played = 0
  while read_out(tab, ".whisper p").strip_prefix("Play ") is some(hint) {
    (card, fleas) = hint.replace(".", "").cut_text(" on ")
    tab.click(card)
    for flea in (fleas else "").split_text(", then ") {
      tab.click(css("#flea-{flea.lower_ascii()}"))
    }

    played += 1
  }

  expect tab.is_visible("Take a bow!")
  played
}
