import json
import test_tabs { BrowserTab, css, open_tab, role, wait }
import ./rules/staging { red_six, staged, thrown, won_60 }
import ./stored { Saver, store_text, stored_text }
import ./visitor { click_each, mute, open_saved, read_out, record_shown }

with test_tabs

const notice = "Your saved season couldn’t be read, so this is a new one."

// It has one show behind it, and a stunt announced.
fn good_save() -> Text {
  json.encode(staged(shows: [won_60()], phase: thrown([red_six], [3, 2, 4, 2, 5])))
}

fn cut_short() -> Text { good_save().first_bytes(good_save().size - 40) }

fn open_with_a_record(save: Str, by: Saver) -> BrowserTab { open_saved(save, by, record: 648) }

fn alerts(tab: BrowserTab) -> List<Text> { tab.texts(role(:alert)) }

fn make_a_move(tab: BrowserTab) { tab.click(css(".scrap:first-child")) }

test "the page says that a save couldn't be read until the first move, and keeps the record" {
  set_time_limit(120s)
  better_odds = good_save().replace(`"ways":10077696`, `"ways":1679616`)
  tab = open_with_a_record(each(cut_short(), better_odds), each(Saver.all))
  expect alerts(tab) == [notice] and read_out(tab, "#bill h2") == "Itchfield, show 1 of 3"

  // None of these is a move.
  click_each(tab, ["Sound", "Pedlar", "Close"])
  wait(10m)
  expect alerts(tab) == [notice]
  tab.reload()
  expect alerts(tab) == [notice]

  make_a_move(tab)
  bill = tab.texts(css(".slip"))
  expect alerts(tab) == [] and bill.size == 1
  tab.reload()
  expect alerts(tab) == [] and tab.texts(css(".slip")) == bill
  expect record_shown(tab) == "Your record is 648 crowns."
}

test "a first visit has no notice, and nor has a reload or a season that was asked for" {
  tab = open_tab("/")
  expect alerts(tab) == []
  tab.reload()
  expect alerts(tab) == []
  click_each(tab, ["Poster", "New season", "Start again"])
  expect alerts(tab) == []
  tab.reload()
  expect alerts(tab) == []
}

type Damage = cut(at: u16) | dropped(at: u16) | replaced(at: u16, by: u8)

fn damaged(save: Str, damage: Damage) -> Text {
  (at, by) = match damage {
    :cut(at) => return save.first_bytes(at % save.size)
    :dropped(at) => (at % save.size, "")
    :replaced(at, by) => (at % save.size, "{by % 10}")
  }

  "{save[..at]}{by}{save[at + 1..]}"
}

test "whatever is saved, the page either opens it or says that it couldn't" (
  damage: Damage,
  saver: Saver,
) {
  set_time_limit(5m)
  save = damaged(good_save(), damage)
  tab = open_with_a_record(save, saver)
  is_opened = read_out(tab, "#bill h2") == "Itchfield, show 2 of 3"
  expect alerts(tab) == if is_opened { [] } else { [notice] }
}

test "something that was never a season gets the notice too, and gives way to a new one" {
  set_time_limit(120s)
  tab = open_with_a_record(each("", "null", "[]", `{"seed": "fleas"}`), each(Saver.all))
  expect alerts(tab) == [notice]
  make_a_move(tab)
  expect not tab.is_disabled("Announce it!")
}

test "a tab with no season of its own says so before it saves over one that it can't read" {
  set_time_limit(120s)
  is_heard = each(true, false)
  saver = each(Saver.all)
  tab = open_tab("/")
  store_text(tab, cut_short(), by: saver, is_heard: is_heard)
  if not is_heard { make_a_move(tab) }
  expect alerts(tab) == [notice] and stored_text(tab, by: saver) == cut_short()
  make_a_move(tab)
  expect alerts(tab) == []
}

test "a tab that has the season already plays on when its save is damaged, and mends it" {
  set_time_limit(120s)
  saver = each(Saver.all)
  tab = open_with_a_record(good_save(), saver)
  store_text(tab, cut_short(), by: saver)
  expect alerts(tab) == []
  mute(tab)
  click_each(tab, ["Hop", "Red, 3"])
  tab.reload()
  expect alerts(tab) == [] and tab.is_visible("Red, 4")
}

test "the notice goes with a new season, a move in another tab, or one that can't be saved" {
  set_time_limit(120s)
  tab = open_with_a_record(cut_short(), each(Saver.all))
  expect alerts(tab) == [notice]
  match each("new season", "other tab", "full") {
    "new season" => click_each(tab, ["Poster", "New season", "Start again"])
    "other tab" => make_a_move(open_tab("/"))
    else => {
      tab.set_storage_full(true)
      make_a_move(tab)
    }
  }

  wait(1s)
  expect not alerts(tab).has(notice)
}

test "the notice can be read without scrolling, wherever a reload leaves the page" {
  set_time_limit(120s)
  (width, height) = each((1280, 800), (375, 740), (305, 200))
  tab = open_with_a_record(cut_short(), :this_page)
  tab.resize(width, height)
  for _ in 0..2 {
    box = tab.bounding_box(role(:alert))
    expect box.x >= 0.0 and box.x + box.width <= F64(width)
    expect box.y >= 0.0 and box.y + box.height <= F64(height)
    expect not tab.overflows_horizontally(role(:alert))

    // This fails if anything covers it.
    tab.point_at(role(:alert), box.width / 2.0, box.height / 2.0)
    tab.scroll_by(role(:alert), 0.0, 600.0)
    wait(1s)
  }
}
