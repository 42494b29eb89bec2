test "rolls are numbered from five ones to five sixes" {
  expect roll_count == 7776
  expect roll_at(0) == Roll { faces: [1, 1, 1, 1, 1] }
  expect roll_at(1) == Roll { faces: [1, 1, 1, 1, 2] }
  expect roll_at(1296) == Roll { faces: [2, 1, 1, 1, 1] }
  expect roll_at(7775) == Roll { faces: [6, 6, 6, 6, 6] }
}

test "each flea has its own face" {
  roll = Roll { faces: [3, 1, 4, 1, 5] }
  expect Flea.all.map(flea => roll.face(flea)) == [3, 1, 4, 1, 5]
  expect roll.total() == 14
  expect roll.showing(1) == 2 and roll.showing(2) == 0
}
