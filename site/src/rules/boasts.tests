import ./dice { roll_at, roll_count }

fn ways(boast: Boast) -> Int {
  var found = 0
  for number in 0..roll_count {
    if boast.is_true_of(roll_at(number)) { found += 1 }
  }

  found
}

// These figures come from combinatorics, and from the well-known tables for five dice.
test "boasts about patterns are true as often as the textbooks say" {
  expect ways(:all_different) == 6 * 5 * 4 * 3 * 2
  expect ways(:alike(2)) == 7776 - 720
  expect ways(:alike(3)) == 1200 + 300 + 150 + 6
  expect ways(:alike(4)) == 150 + 6
  expect ways(:alike(5)) == 6
  expect ways(:two_pairs) == 1800 + 300
  expect ways(:run(4)) == 960 + 240
  expect ways(:run(5)) == 240
}

test "boasts about the whole troupe are true as often as the textbooks say" {
  expect ways(:all_odd) == 243 and ways(:all_even) == 243
  expect ways(:all_at_least(3)) == 1024 and ways(:all_at_most(2)) == 32
  expect ways(:nobody_shows(6)) == 3125 and ways(:someone_shows(1)) == 7776 - 3125
  expect ways(:total_is(17)) == 780
  expect ways(:total_at_least(28)) == 15 + 5 + 1 and ways(:total_at_most(6)) == 1 + 5
}

test "boasts about named fleas are true as often as the textbooks say" {
  expect ways(:shows(:gold, 6)) == 1296 and ways(:is_odd(:red)) == 3888
  expect ways(:beats(:red, :blue)) == 15 * 216
  expect ways(:matches(:red, :blue)) == 1296 and ways(:make_seven(:red, :blue)) == 1296
  expect ways(:beats_all(:green)) == 1 + 16 + 81 + 256 + 625
}

test "a boast looks at the fleas that it names, and a tie beats nobody" {
  roll = Roll { faces: [5, 2, 5, 6, 1] }
  expect Boast.beats(:red, :blue).is_true_of(roll)
  expect not Boast.beats(:blue, :red).is_true_of(roll)
  expect not Boast.beats(:red, :gold).is_true_of(roll)
  expect Boast.beats_all(:green).is_true_of(roll)
  expect not Boast.beats_all(:red).is_true_of(Roll { faces: [6, 6, 1, 1, 1] })
}

test "a run may be in any order, and doesn't wrap from six to one" {
  expect Boast.run(4).is_true_of(Roll { faces: [5, 2, 4, 2, 3] })
  expect not Boast.run(3).is_true_of(Roll { faces: [5, 6, 1, 1, 3] })
}
