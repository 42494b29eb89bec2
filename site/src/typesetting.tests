import ./rules/staging { different, red_six, show_of }

test "a line is filled up to its width, and no further" {
  expect wrap("all five are different", 12) == ["all five are", "different"]
  expect wrap("all five are different", 11) == ["all five", "are", "different"]
}

test "a long sentence pushes the next feat down" {
  long = show_of([different, :boast(:beats(:gold, :blue)), red_six], [6, 1, 2, 3, 4])
  short = show_of([red_six], [6, 1, 2, 3, 4])
  expect set_entries([long, short, short], 200).map(entry => entry.top) == [200, 342, 459]
}
