import test_tabs { BrowserTab, css }
import ./rules/staging { staged, won_498 }
import ./visitor { click_each, open_with, purse, read_out, sleeve }

with test_tabs

fn after_a_show_with_a_full_sleeve() -> BrowserTab {
  open_with(staged(sleeve: [:hop, :somersault, :duck], shows: [won_498()], phase: :curtain_call))
}

test "a full sleeve is offered two lessons, and skipping them leaves it as it is" {
  tab = after_a_show_with_a_full_sleeve()
  expect tab.count(css(".choices button")) == 2
  tab.click("Skip the lessons")
  expect sleeve(tab) == ["Hop", "Somersault", "Duck"]
  expect read_out(tab, "#bill h2") == "Itchfield, show 2 of 3"
}

test "a full sleeve gives up a card for a lesson, free, and can think better of it first" {
  tab = after_a_show_with_a_full_sleeve()
  lessons = tab.texts(css(".choices b"))
  click_each(tab, ["Learn {lessons[0]}", "Cancel", "Learn {lessons[1]}"])
  expect tab.is_focused(
    css("#lesson-prompt", text: "Which card will you give up for {lessons[1]}?")
  )
  tab.click("Give up Somersault")
  expect sleeve(tab) == ["Hop", "Duck", lessons[1]]
  expect purse(tab) == "398 crowns" and tab.is_visible("No offer yet")
}

test "a double click on a lesson doesn't give up the card that appears under the pointer" {
  tab = after_a_show_with_a_full_sleeve()

  // Asking about the layout moves this test to Chromium, where the second click really lands.
  expect not tab.overflows_horizontally(css("html"))
  tab.double_click(css(".choices button:first-child"))
  expect tab.texts(css(".choices b")) == ["Hop", "Somersault", "Duck"]
}
