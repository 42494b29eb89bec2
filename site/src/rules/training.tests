const roll = Roll { faces: [1, 2, 4, 6, 4] }

fn after(trick: Trick, flea: Flea, partner: Flea? = none) -> [Face; 5]? {
  Nudge { trick, flea, partner }.applied_to(roll)?.faces
}

test "each trick does what its card says" {
  expect after(:hop, :blue) == [1, 3, 4, 6, 4]
  expect after(:duck, :green) == [1, 2, 4, 5, 4]
  expect after(:somersault, :blue) == [1, 5, 4, 6, 4]
  expect after(:stand_tall, :gold) == [1, 2, 6, 6, 4]
  expect after(:play_dead, :violet) == [1, 2, 4, 6, 1]
  expect after(:trapeze, :red, partner: :green) == [6, 2, 4, 1, 4]
  expect after(:copycat, :red, partner: :green) == [6, 2, 4, 6, 4]
  expect after(:seesaw, :red, partner: :green) == [2, 2, 4, 5, 4]
}

test "no flea goes above 6 or below 1" {
  expect after(:hop, :green) is none and after(:duck, :red) is none
  expect after(:seesaw, :green, partner: :blue) is none
  expect after(:seesaw, :blue, partner: :red) is none
}

test "a nudge that would change nothing is refused" {
  expect after(:stand_tall, :green) is none
  expect after(:trapeze, :gold, partner: :violet) is none
}

test "a trick needs just the fleas that it takes" {
  expect after(:seesaw, :blue) is none and after(:seesaw, :blue, partner: :blue) is none
  expect after(:hop, :blue, partner: :red) is none
}

test "a trick lists every nudge that could be done with it" (nudge: Nudge, any_roll: Roll) {
  if nudge.applied_to(any_roll) is not none { expect nudge.trick.nudges().has(nudge) }
}
