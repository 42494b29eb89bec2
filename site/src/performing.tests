import test_tabs { css, open_tab, wait }
import ./rules/heckler { heckler_agrees }
import ./rules/staging {
  different, red_beats_blue, red_six, show_of, show_of_two_rolls, staged, thrown,
}
import ./visitor { click_each, open_with, pips, read_out, reopen_with }

with test_tabs

test "only a stunt that has an offer can be announced" {
  tab = open_with(staged())
  expect tab.is_disabled("Announce it!")
  tab.click("all five are different")
  expect not tab.is_disabled("Announce it!")
  tab.click("Red matches Blue")
  expect tab.is_disabled("Announce it!")
}

test "the pips that are drawn decide the stunt that was printed" {
  set_time_limit(120s)
  var verdicts = Set<Bool>()
  tab = open_with(staged())
  for seed in 1..=8 {
    reopen_with(tab, staged(seed: seed))
    click_each(tab, ["Red beats Blue", "not", "all five are different", "Announce it!"])
    expect tab.is_disabled("Drum roll…") and tab.count(css(".true, .false")) == 0
    wait(2s)
    is_true = heckler_agrees(read_out(tab, ".sentence"), pips(tab), pips(tab))
    tab.click(if is_true { "Take a bow!" } else { "Accept the flop" })
    expect read_out(tab, ".payout") == if is_true { "You win 27 crowns" } else { "You win nothing" }
    verdicts.add(is_true)
  }

  expect verdicts.size == 2
}

test "the checklist shows which part of the sentence has failed" {
  tab = open_with(staged(phase: thrown([red_beats_blue, different], [5, 2, 6, 1, 6])))
  expect pips(tab) == [5, 2, 6, 1, 6]
  expect tab.texts(css(".checklist .true")) == ["Red beats Blue"]
  expect tab.texts(css(".checklist .false")) == ["all five are different"]
}

test "the checklist ticks an either that's true by its second half alone" {
  bill = [red_six, :or_else, red_beats_blue, :deny, different]
  tab = open_with(staged(phase: thrown(bill, [5, 2, 6, 1, 3])))
  expect tab.texts(css(".checklist .true")) == ["either Red shows a 6 or Red beats Blue (or both)"]
  expect tab.texts(css(".checklist .false")) == ["at least two are alike"]
}

test "after the curtain, the page shows this show's sentence, last roll and prize" {
  earlier = show_of([different], [1, 2, 3, 4, 5])
  latest = show_of_two_rolls([red_six, :twice_in_a_row], [6, 1, 1, 1, 1], [6, 5, 4, 2, 2])
  tab = open_with(staged(shows: [earlier, latest], phase: :curtain_call))
  expect read_out(tab, ".sentence") == "Twice in a row: Red shows a 6!"
  expect pips(tab) == [6, 5, 4, 2, 2] and read_out(tab, ".payout") == "You win 360 crowns"
  expect read_out(tab, ".speech") == "Bravo! 360 crowns! I must check my sums…"
}

test "a reload in midair doesn't give a new throw" {
  tab = open_with(staged())
  click_each(tab, ["Red shows a 6", "Announce it!"])
  wait(2s)
  landed = pips(tab)
  reopen_with(tab, staged())
  click_each(tab, ["all five are odd", "Announce it!"])
  tab.reload()
  expect pips(tab) == landed and read_out(tab, ".sentence") == "All five are odd!"
}

test "twice in a row takes a second throw, which a double click doesn't skip" {
  tab = open_with(staged(phase: thrown([red_six, :twice_in_a_row], [6, 2, 6, 1, 6])))
  expect read_out(tab, ".which-roll") == "First roll"
  tab.double_click("Now do it again!")
  wait(2s)
  expect read_out(tab, ".which-roll") == "Second roll" and tab.count(css(".payout")) == 0
}

test "a miss within two tries gets one more throw" {
  tab = open_with(staged(phase: thrown([red_six, :within_two_tries], [1, 2, 6, 1, 6])))
  tab.click("Try once more")
  wait(2s)
  tab.click(if pips(tab)[0] == 6 { "Take a bow!" } else { "Accept the flop" })
  expect tab.count(css(".payout")) == 1
}

test "two tabs play one season" {
  tab = open_with(staged())
  other = open_tab("/")
  click_each(tab, ["Red shows a 6", "Announce it!"])
  wait(2s)
  expect read_out(other, ".sentence") == "Red shows a 6!" and pips(other) == pips(tab)
  expect not other.is_visible("Announce it!")
}

test "there's confetti for a landing, and none for a flop" {
  tab = open_with(staged(phase: thrown([red_six], [6, 2, 6, 1, 6])))
  tab.click("Take a bow!")
  expect tab.count(css(".confetti")) == 1
  reopen_with(tab, staged(phase: thrown([red_six], [3, 2, 6, 1, 6])))
  tab.click("Accept the flop")
  expect tab.count(css(".confetti")) == 0
}

test "the band stays muted after a reload" {
  tab = open_with(staged())
  expect tab.attribute("Sound", "aria-pressed") == "true"
  tab.click("Sound")
  tab.reload()
  expect tab.attribute("Sound", "aria-pressed") == "false"
}

test "the choices after a show can't be clicked at once" {
  tab = open_with(staged(phase: thrown([red_six], [6, 2, 6, 1, 6])))
  tab.click("Take a bow!")
  expect tab.count(css("[inert] .choices")) == 1
  wait(1s)
  expect tab.count(css("[inert]")) == 0 and tab.count(css(".choices")) == 1
}
