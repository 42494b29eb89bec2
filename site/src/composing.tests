import test_tabs { css, open_tab, wait }
import ./rules/scraps { Scrap }
import ./rules/staging { staged }
import ./visitor { click_each, hand, open_with, read_out }

with test_tabs

test "a new visitor has eight scraps, and no offer" {
  tab = open_tab("/")
  expect tab.count(css(".scrap")) == 8 and tab.is_visible("No offer yet")
}

test "each scrap changes the sentence, the odds and the prize" {
  tab = open_with(staged())
  tab.click("all five are different")
  expect read_out(tab, ".sentence") == "All five are different!"
  expect read_out(tab, ".odds") == "1 in 10.8" and read_out(tab, ".prize") == "108 crowns"
  click_each(tab, ["Red beats Blue", "twice in a row"])
  expect read_out(tab, ".sentence") == "Twice in a row: all five are different, and Red beats Blue!"
  expect read_out(tab, ".odds") == "1 in 466" and read_out(tab, ".prize") == "4,665 crowns"
  tab.click("Remove all five are different")
  tab.click("twice in a row")
  expect read_out(tab, ".sentence") == "Red beats Blue!" and read_out(tab, ".prize") == "24 crowns"
}

test "an impossible stunt is refused" {
  tab = open_with(staged())
  click_each(tab, ["all five are different", "Red matches Blue"])
  expect read_out(tab, ".prize") == "Refused"
  tab.click("Clear")
  expect tab.is_visible("No offer yet") and tab.count(css(".slip")) == 0
}

test "a stray word is explained, and can be moved to where it makes sense" {
  tab = open_with(staged())
  click_each(tab, ["Red beats Blue", "not"])
  expect tab.is_visible("“Not” needs a boast right after it.")
  tab.focus("Move not")
  for key in ["space", "left", "space"] { tab.press(key) }

  expect read_out(tab, ".sentence") == "Red does not beat Blue!"
  expect read_out(tab, ".prize") == "17 crowns"
}

test "each twist does what its fine print says" {
  (twist, fine_print, sentence) = each(
    ("not", "reverses the next boast", "Red shows a 6, and Red does not beat Blue!"),
    ("or", "goes between two boasts", "Either Red shows a 6 or Red beats Blue (or both)!"),
    (
      "twice in a row",
      "two rolls, both must land",
      "Twice in a row: Red shows a 6, and Red beats Blue!",
    ),
    (
      "within two tries",
      "roll again if you miss",
      "Within two tries: Red shows a 6, and Red beats Blue!",
    ),
  )
  twists: [Scrap; 2] = if twist is "not" | "or" {
    [:deny, :or_else]
  } else {
    [:twice_in_a_row, :within_two_tries]
  }

  tab = open_with(staged(twists: twists))
  expect tab.attribute(twist, "aria-description") == fine_print
  click_each(tab, ["Red shows a 6", twist, "Red beats Blue"])
  expect read_out(tab, ".sentence") == sentence
}

test "two counts of tries are explained, and can't be announced" {
  tab = open_with(staged(twists: [:twice_in_a_row, :within_two_tries]))
  click_each(tab, ["Red shows a 6", "twice in a row", "within two tries"])
  expect tab.is_visible("Choose “twice in a row” or “within two tries”, but not both.")
  expect tab.is_disabled("Announce it!")
}

test "the free swap is kept while every scrap is on the bill" {
  tab = open_with(staged())
  dealt = hand(tab)
  click_each(tab, dealt.map(scrap => scrap[..]))
  expect tab.is_disabled("Nothing to swap")
  tab.reload()
  expect tab.is_disabled("Nothing to swap")

  click_each(tab, [dealt[2], "Swap unused scraps"])
  swapped = hand(tab)
  for place, scrap in dealt { expect (swapped[place] == scrap) == (place != 2) }

  expect tab.is_disabled("Free swap used")
  tab.click(swapped[2])
  expect tab.count(css(".slip")) == 8 and tab.is_disabled("Free swap used")
}

test "a swap keeps the bill, and a reload neither undoes it nor allows another" {
  tab = open_with(staged())
  click_each(tab, ["Red shows a 6", "Swap unused scraps"])
  scraps = hand(tab)
  expect scraps[0] == "Red shows a 6" and not scraps.has("Red beats Blue")
  tab.reload()
  expect hand(tab) == scraps and tab.is_disabled("Free swap used")
  expect read_out(tab, ".sentence") == "Red shows a 6!"
}

test "the ringmaster names the prize that's on the bill, or says why he won't" {
  tab = open_with(staged())
  tab.click("Red shows a 6")
  expect read_out(tab, ".speech") == "A modest little turn. I’ll give you 60 crowns."
  tab.click("all five are odd")
  expect read_out(tab, ".speech")
    == "I have counted all 7,776 rolls, and not one will do that. Refused!"
}

test "the rules can be read without losing the bill" {
  tab = open_with(staged())
  click_each(tab, ["Red shows a 6", "How to play"])
  expect tab.count(css("dialog li")) == 5 and tab.has_text(css("dialog"), "visit the pedlar")
  tab.click("On with the show")
  expect tab.count(css("dialog")) == 0 and read_out(tab, ".prize") == "60 crowns"
}

test "a scrap can be dragged along the bill" {
  tab = open_with(staged(twists: [:or_else, :twice_in_a_row]))
  click_each(tab, ["Red shows a 6", "Red matches Blue", "or"])
  expect tab.is_visible("“Or” needs a boast on each side.")
  tab.drag(css(".slip", text: "Red matches Blue"), css(".slip", text: "or"))
  wait(1s)
  expect read_out(tab, ".sentence") == "Either Red shows a 6 or Red matches Blue (or both)!"
  expect read_out(tab, ".prize") == "32 crowns"
}

test "a scrap has a seal for just as long as it's on the bill" {
  tab = open_with(staged())
  click_each(tab, ["Red shows a 6", "all five are odd", "not", "all five are odd"])
  expect tab.texts(css(".scrap:has(.seal) .phrase")) == ["Red shows a 6", "not"]
}
