const red_wins = Roll { faces: [6, 1, 2, 3, 4] }
const blue_wins = Roll { faces: [1, 6, 2, 3, 4] }
const tie = Roll { faces: [2, 2, 2, 3, 4] }
const red_beats_blue = Term { boast: :beats(:red, :blue) }
const all_different = Term { boast: :all_different }

fn red_beats_blue_in(tries: Tries) -> Stunt {
  Stunt { clauses: [Clause { terms: [red_beats_blue] }], tries }
}

test "a denied boast is true whenever the boast isn't, so a tie counts" {
  denied = Term { ..red_beats_blue, is_denied: true }
  expect [red_wins, blue_wins, tie].map(roll => denied.is_true_of(roll)) == [false, true, true]
}

test "every clause has to be true, and any term makes its clause true" {
  both = Stunt { clauses: [Clause { terms: [red_beats_blue] }, Clause { terms: [all_different] }] }
  either = Stunt { clauses: [Clause { terms: [red_beats_blue, all_different] }] }
  expect [red_wins, blue_wins, tie].map(roll => both.is_true_of(roll)) == [true, false, false]
  expect [red_wins, blue_wins, tie].map(roll => either.is_true_of(roll)) == [true, true, false]
}

test "a stunt of one try ignores a second roll" {
  stunt = red_beats_blue_in(:once)
  expect stunt.is_landed_by(red_wins, tie) and not stunt.is_landed_by(tie, red_wins)
  expect not stunt.needs_second_roll(red_wins) and not stunt.needs_second_roll(tie)
}

test "twice in a row needs both rolls, and is over after a miss" {
  stunt = red_beats_blue_in(:twice_in_a_row)
  expect stunt.is_landed_by(red_wins, red_wins)
  expect not stunt.is_landed_by(red_wins, tie) and not stunt.is_landed_by(tie, red_wins)
  expect stunt.needs_second_roll(red_wins) and not stunt.needs_second_roll(tie)
}

test "within two tries needs either roll, and is over after a hit" {
  stunt = red_beats_blue_in(:within_two_tries)
  expect stunt.is_landed_by(red_wins, tie) and stunt.is_landed_by(tie, red_wins)
  expect not stunt.is_landed_by(tie, blue_wins)
  expect stunt.needs_second_roll(tie) and not stunt.needs_second_roll(red_wins)
}
