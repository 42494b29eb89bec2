import test_tabs { BrowserTab, css }
import ./rules/staging {
  different, flop, red_beats_blue, red_six, show_of, show_of_two_rolls, staged, thrown, won_12960,
}
import ./visitor { click_each, finish, open_with, read_out }

with test_tabs

fn midseason() -> BrowserTab {
  open_with(staged(shows: [
    show_of([different], [1, 2, 3, 4, 6]),
    flop(),
    show_of([red_six, :twice_in_a_row], [6, 1, 1, 1, 1]),
    show_of([red_beats_blue], [2, 1, 1, 1, 1]),
  ]))
}

test "the poster lists what was landed, rarest first, with the dice that did it" {
  tab = midseason()
  tab.click("Poster")
  expect tab.texts(css(".feat-odds"))
    == ["1 in 36 · 360 crowns", "1 in 10.8 · 108 crowns", "1 in 2.4 · 24 crowns"]
  expect tab.texts(css(".feat-line"))
    == ["Twice in a row: Red shows a 6!", "All five are different!", "Red beats Blue!"]
  expect tab.count(css(".feat .pip")) == 2 * 10 + 16 + 6
  expect read_out(tab, ".takings") == "492 crowns won in 4 shows"
    and read_out(tab, ".billing") == "Now on tour"
}

test "the poster prints the whole of a long sentence, and each flea's own face" {
  feat = show_of([different, :boast(:beats(:gold, :blue)), red_six], [6, 1, 2, 3, 4])
  tab = open_with(staged(shows: [feat]))
  tab.click("Poster")
  lines = tab.texts(css(".feat-line"))
  expect lines.size == 2
  expect lines.join(" ") == "All five are different, and Gold beats Blue, and Red shows a 6!"
  expect [1, 2, 3, 4, 5].map(place => tab.count(css(".feat g:nth-child({place}) > .die .pip")))
    == [6, 1, 2, 3, 4]
}

test "an empty poster says what it's for, until a stunt is landed" {
  tab = open_with(staged(phase: thrown([red_six], [6, 1, 1, 1, 1])))
  tab.click("Poster")
  expect tab.is_visible("THIS SPACE RESERVED")
  tab.click("Close")
  finish(tab, "Take a bow!")
  tab.click("That one’s on your poster")
  expect tab.texts(css(".feat-line")) == ["Red shows a 6!"]
    and not tab.is_visible("THIS SPACE RESERVED")
}

test "a flop isn't said to be on the poster" {
  tab = open_with(staged(phase: thrown([red_six], [1, 1, 1, 1, 1])))
  finish(tab, "Accept the flop")
  expect not tab.is_visible("That one’s on your poster")
}

test "the poster is saved as an SVG file" {
  tab = midseason()
  click_each(tab, ["Poster", "Save as a picture"])
  [file] = tab.downloads() else panic("there should be one download")
  expect file.name == "flea-circus-poster.svg"
  expect file.body.contains("http://www.w3.org/2000/svg")
    and file.body.contains("All five are different!")
}

test "a season is only abandoned after a question" {
  tab = midseason()
  click_each(tab, ["Poster", "New season", "Cancel"])
  expect tab.count(css(".feat")) == 3
  click_each(tab, ["New season", "Start again"])
  expect read_out(tab, "#bill h2") == "Itchfield, show 1 of 3" and tab.count(css("dialog")) == 0
}

test "the poster shows both rolls of a double, and only the good roll of two tries" {
  twice = show_of_two_rolls([red_six, :twice_in_a_row], [6, 1, 1, 1, 1], [6, 2, 2, 2, 2])
  retried = show_of_two_rolls([red_six, :within_two_tries], [1, 1, 1, 1, 1], [6, 5, 5, 5, 5])
  tab = open_with(staged(shows: [twice, retried], phase: :curtain_call))
  expect read_out(tab, ".which-roll") == "Second roll"
  tab.click("Poster")
  expect tab.count(css(".feat:first-of-type .pip")) == 10 + 14
  expect tab.count(css(".feat:last-of-type .pip")) == 26
}

test "the poster says where the season ended" {
  wins = List.filled(3, show_of([different], [1, 2, 3, 4, 6]))
  tab = open_with(staged(shows: wins + wins, phase: :curtain_call))
  tab.click("See your poster")
  expect read_out(tab, ".billing") == "Banned in Nippenham"
}

test "the poster of a triumph says so" {
  wins = List.filled(12, won_12960())
  tab = open_with(staged(shows: wins, phase: :curtain_call))
  tab.click("See your poster")
  expect read_out(tab, ".billing") == "As performed before the Queen"
}
