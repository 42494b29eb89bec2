import test_tabs { BrowserTab, css, open_tab, wait }
import ./rules/dice { Face }
import ./rules/scraps { Scrap }
import ./rules/staging { all_odd, four_alike, red_six, staged, thrown }
import ./rules/training { Trick }
import ./visitor { click_each, finish, follow_hints, mute, open_with, pips, read_out, sleeve }

with test_tabs

fn after_throw(
  bill: [Scrap],
  faces: [Face; 5],
  sleeve: List<Trick> = [:hop, :somersault],
) -> BrowserTab {
  open_with(staged(sleeve: sleeve, phase: thrown(bill, faces)))
}

test "a nudge lands the stunt at the old price, and uses up its card" {
  tab = after_throw([red_six], [5, 2, 6, 1, 3])
  tab.click("Hop")
  expect tab.texts(css(".preview")) == ["5 → 6", "2 → 3", "1 → 2", "3 → 4"]
  expect tab.is_disabled("Gold, 6")
  tab.click("Red, 5")
  expect pips(tab) == [6, 2, 6, 1, 3] and tab.is_disabled("Hop")
  expect read_out(tab, ".prize") == "60 crowns" and tab.is_focused("Take a bow!")
  tab.click("Take a bow!")
  expect read_out(tab, ".payout") == "You win 60 crowns"
  expect sleeve(tab) == ["Somersault"]
}

test "a trick for two fleas waits for both, and the first can be changed" {
  tab = after_throw([four_alike], [4, 4, 4, 1, 2], sleeve: [:copycat])
  click_each(tab, ["Copycat", "Red, 4"])
  expect tab.is_visible("Pick the flea that Red copies.") and tab.is_disabled("Blue, 4")
  click_each(tab, ["Red, 4", "Green, 1"])
  expect pips(tab) == [4, 4, 4, 1, 2]
  tab.click("Gold, 4")
  expect pips(tab) == [4, 4, 4, 4, 2] and tab.is_visible("Take a bow!")
}

test "a card for one flea does what's printed on it" {
  (trick, words, red) = each(
    (Trick.hop, "One flea goes up by 1.", 5),
    (:duck, "One flea goes down by 1.", 3),
    (:somersault, "One flea flips: 1↔6, 2↔5, 3↔4.", 3),
    (:stand_tall, "One flea becomes a 6.", 6),
    (:play_dead, "One flea becomes a 1.", 1),
  )
  tab = after_throw([four_alike], [4, 2, 6, 1, 3], sleeve: [trick])
  expect read_out(tab, "#sleeve small") == words
  mute(tab)
  click_each(tab, [trick.title, "Red, 4"])
  expect pips(tab) == [red, 2, 6, 1, 3]
}

test "a card for two fleas does what's printed on it, and what the trainer says of each flea" {
  (trick, words, first, second, red, blue) = each(
    (
      Trick.trapeze,
      "Two fleas swap numbers.",
      "the first flea to swap",
      "the flea that Red swaps with",
      2,
      4,
    ),
    (
      :copycat,
      "One flea copies another.",
      "the flea that will change",
      "the flea that Red copies",
      2,
      2,
    ),
    (
      :seesaw,
      "One goes up by 1, another down by 1.",
      "the flea that goes up",
      "the flea that goes down",
      5,
      1,
    ),
  )
  tab = after_throw([four_alike], [4, 2, 6, 1, 3], sleeve: [trick])
  expect read_out(tab, "#sleeve small") == words
  mute(tab)
  tab.click(trick.title)
  expect read_out(tab, ".whisper p") == "Pick {first}."
  tab.click("Red, 4")
  expect read_out(tab, ".whisper p") == "Pick {second}."
  tab.click("Blue, 2")
  expect pips(tab) == [red, blue, 6, 1, 3]
}

test "a card is put down by a second click, by Escape, or by the end of the roll" {
  tab = after_throw([red_six, :within_two_tries], [3, 2, 6, 1, 3])
  click_each(tab, ["Hop", "Hop"])
  expect tab.is_disabled("Red, 3")
  tab.click("Hop")
  expect not tab.is_disabled("Red, 3")
  tab.press("escape")
  expect tab.is_disabled("Red, 3")
  click_each(tab, ["Hop", "Try once more"])
  expect tab.is_disabled("Hop")
  wait(2s)
  expect tab.count(css(".performer:enabled")) == 0 and not tab.is_disabled("Somersault")
}

test "a card that's half played lapses when another tab plays it" {
  tab = after_throw([red_six], [5, 2, 6, 1, 3])
  other = open_tab("/")
  tab.click("Hop")
  click_each(other, ["Hop", "Blue, 2"])
  wait(1s)
  expect pips(tab) == [5, 3, 6, 1, 3] and tab.is_disabled("Red, 5")
}

test "a wrong nudge can be taken back, even after a reload" {
  tab = after_throw([red_six], [5, 2, 6, 1, 3])
  expect tab.is_disabled("Take back")
  click_each(tab, ["Hop", "Blue, 2"])
  expect tab.is_visible("Not that way. Take it back, and try something else.")
  tab.reload()
  tab.click("Take back")
  expect pips(tab) == [5, 2, 6, 1, 3] and not tab.is_disabled("Hop")
}

test "Take back undoes only the last nudge, and gives back only its card" {
  tab = after_throw([red_six], [2, 2, 6, 1, 3])
  click_each(tab, ["Somersault", "Red, 2", "Hop", "Blue, 2", "Take back"])
  expect pips(tab) == [5, 2, 6, 1, 3]
  expect tab.is_disabled("Somersault") and not tab.is_disabled("Hop")
}

test "the trainer's hints lead to a landing" {
  tab = after_throw([red_six], [2, 2, 6, 1, 3])
  tab.click("Tell me how")
  expect read_out(tab, ".whisper p") == "Play Somersault on Red."
  tab.click("Somersault")
  expect read_out(tab, ".whisper p") == "Play Somersault on Red."
  tab.click("Red, 2")
  expect read_out(tab, ".whisper p") == "Play Hop on Red."
  click_each(tab, ["Hop", "Red, 5"])
  expect read_out(tab, ".whisper p") == "That’s it! Now look innocent."
}

test "the hints use all four cards" {
  cards: List<Trick> = [:hop, :somersault, :duck, :play_dead]
  tab = open_with(
    staged(sleeve: cards, phase: thrown([all_odd], [2, 4, 6, 2, 1]), has_pocket: true)
  )
  mute(tab)
  expect follow_hints(tab) == 4
}

test "the trainer doesn't waste the card that would make the second roll a sure thing" {
  // Either card saves a 5, but only Stand Tall can save whatever comes next.
  tab = after_throw([red_six, :twice_in_a_row], [5, 2, 6, 1, 3], sleeve: [:stand_tall, :hop])
  tab.click("Tell me how")
  expect read_out(tab, ".whisper p") == "Play Hop on Red."
}

test "the trainer says when a roll is hopeless, and the cards are kept" {
  tab = after_throw([red_six], [3, 2, 6, 1, 3])
  expect read_out(tab, ".whisper p") == "No card can save this roll. You’ll keep them all."
  click_each(tab, ["Hop", "Red, 3", "Accept the flop"])
  expect sleeve(tab) == ["Hop", "Somersault"]
}

test "with an empty sleeve, the trainer has no hint, and the roll flops" {
  tab = after_throw([red_six], [5, 2, 6, 1, 3], sleeve: [])
  mute(tab)
  expect read_out(tab, "#sleeve h2") == "Up your sleeve: 0 of 3"
  expect read_out(tab, "#sleeve .cards") == "Nothing but lint. You’ll learn a trick after the show."
  expect read_out(tab, ".whisper p") == "You have no cards to save this roll."
  expect not tab.is_visible("Tell me how")
  finish(tab, "Accept the flop")
  expect read_out(tab, ".speech") == "A flop! The arithmetic never lies, my friend."
}

test "a lesson goes up the sleeve, and the next show begins" {
  tab = after_throw([red_six], [6, 2, 6, 1, 3])
  finish(tab, "Take a bow!")
  lessons = tab.texts(css(".choices b"))
  expect lessons.size == 2 and not tab.is_visible("Skip the lessons")
  tab.click("Learn {lessons[1]}")
  expect sleeve(tab) == ["Hop", "Somersault", lessons[1]]
  expect tab.is_visible("No offer yet")
}

test "the total is added up for a stunt that's about it" {
  tab = after_throw([:boast(:total_is(20))], [5, 2, 6, 1, 3])
  expect read_out(tab, ".total") == "The total is 17"
  click_each(tab, ["Somersault", "Blue, 2"])
  expect read_out(tab, ".total") == "The total is 20" and tab.is_visible("Take a bow!")
}
