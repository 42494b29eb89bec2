// What the ringmaster says, as it's read off the page.
import test_tabs
import ./rules/staging { red_six, staged, thrown }
import ./visitor { click_each, finish, mute, open_with, read_out }

with test_tabs

test "the ringmaster warms to longer odds" {
  (scraps, sentence, speech) = each<(List<Str>, Str, Str)>(
    (
      ["not", "Red beats Blue"],
      "Red does not beat Blue!",
      "My grandmother’s fleas could do that. 17 crowns.",
    ),
    (
      ["all five are different"],
      "All five are different!",
      "Now that will sell tickets! 108 crowns if they land it.",
    ),
    (
      ["at least four are alike"],
      "At least four are alike!",
      "Daring! Reckless, even! 498 crowns says they can’t.",
    ),
    (
      ["twice in a row", "all five are odd"],
      "Twice in a row: all five are odd!",
      "It hasn’t been done in my lifetime. 10,240 crowns!",
    ),
    (
      ["twice in a row", "at least four are alike", "all five are odd"],
      "Twice in a row: at least four are alike, and all five are odd!",
      "Madness! Glorious madness! 555,244 crowns, and my hat!",
    ),
  )
  tab = open_with(staged())
  click_each(tab, scraps)
  expect read_out(tab, ".sentence") == sentence and read_out(tab, ".speech") == speech
}

test "the ringmaster watches the fleas as they're nudged" {
  tab = open_with(staged(phase: thrown([red_six], [5, 2, 6, 1, 3])))
  mute(tab)
  expect read_out(tab, ".speech") == "Oh dear. Excuse me while I polish my monocle…"
  click_each(tab, ["Hop", "Blue, 2"])
  expect read_out(tab, ".speech") == "Did one of those fleas just move?"
  click_each(tab, ["Take back", "Hop", "Red, 5"])
  expect read_out(tab, ".speech") == "I could have sworn… but there it is, plain as day."
  finish(tab, "Take a bow!")
  expect read_out(tab, ".speech") == "Nicely done. Here are your 60 crowns."
}
