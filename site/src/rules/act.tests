import ./odds { make_offer }
import ./scraps { Scrap, compose }
import ./staging { red_six }

const hit = Roll { faces: [6, 1, 1, 1, 1] }
const near_miss = Roll { faces: [5, 1, 1, 1, 1] }
const red_hops = Nudge { trick: :hop, flea: :red }

fn begin(scraps: [Scrap], thrown: Roll) -> Act { Act(make_offer(compose(scraps)), thrown) }

fn ending(act: Act) -> Show {
  :curtain(show) = act.present(near_miss) else panic("the act goes on")
  show
}

fn second_roll(act: Act, thrown: Roll) -> Act {
  :roll_again(next) = act.present(thrown) else panic("the act is over")
  next
}

test "a nudged roll wins the prize that was offered for an honest one" {
  var act = begin([red_six], near_miss)
  expect ending(act).winnings() == 0
  act.play(red_hops)
  expect act.roll() == hit and ending(act).winnings() == 60
}

test "a nudge can spoil a good roll, until it's taken back" {
  var act = begin([red_six], hit)
  act.play(Nudge { trick: :duck, flea: :red })
  expect not ending(act).is_landed()
  act.take_back()
  act.take_back()
  expect ending(act).is_landed()
}

test "nudges work in the order that they're played, and are taken back one at a time" {
  var act = begin([red_six], Roll { faces: [2, 1, 1, 1, 1] })
  act.play(Nudge { trick: :somersault, flea: :red })
  act.play(red_hops)
  act.play(Nudge { trick: :trapeze, flea: :red, partner: :gold })
  expect act.roll() == Roll { faces: [1, 1, 6, 1, 1] }
  for red in [6, 5, 2, 2] {
    act.take_back()
    expect act.roll().faces == [red, 1, 1, 1, 1]
  }
}

test "a card is played once, and isn't wasted on a nudge that can't be done" {
  var act = begin([red_six], hit)
  act.play(red_hops)
  expect act.nudges.is_empty()
  act.play(Nudge { trick: :hop, flea: :blue })
  act.play(Nudge { trick: :hop, flea: :gold })
  expect act.roll() == Roll { faces: [6, 2, 1, 1, 1] }
}

test "twice in a row is paid only after the second hit" {
  var act = begin([red_six, :twice_in_a_row], near_miss)
  expect ending(act).winnings() == 0
  act.play(red_hops)
  expect ending(second_roll(act, near_miss)).winnings() == 0
  expect ending(second_roll(act, hit)).winnings() == 360
}

test "within two tries gets a second roll only after a miss" {
  expect ending(begin([red_six, :within_two_tries], hit)).winnings() == 32
  missed = begin([red_six, :within_two_tries], near_miss)
  expect ending(second_roll(missed, hit)).winnings() == 32
  expect ending(second_roll(missed, near_miss)).winnings() == 0
}
