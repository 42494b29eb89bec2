import ./scraps { Scrap, compose }
import ./staging { different, red_beats_blue, red_matches_blue, red_six }

const blue_beats_red = Scrap.boast(:beats(:blue, :red))

fn prize(scraps: [Scrap]) -> Int { make_offer(compose(scraps)).prize() }

test "the prize is ten crowns times the odds, rounded down" {
  expect prize([red_six]) == 60
  expect prize([red_beats_blue]) == 24
  expect prize([different]) == 108
  expect prize([:boast(:alike(5))]) == 12_960
  expect prize([:boast(:alike(2))]) == 11
  expect prize([red_six, :or_else, :deny, red_six]) == 10
}

test "boasts that overlap are counted together, and not multiplied" {
  // When all five differ there's no tie, so Red wins exactly half of the time.
  expect prize([different, red_beats_blue]) == 216
  expect prize([different, :boast(:run(5))]) == prize([:boast(:run(5))])
}

test "a second roll is priced too" {
  expect prize([red_six, :twice_in_a_row]) == 360
  expect prize([red_six, :within_two_tries]) == 10 * 36 / 11
  expect prize([:boast(:total_is(30)), :twice_in_a_row]) == 604_661_760
}

test "the same boast in other words gets the same price" {
  expect prize([:deny, :boast(:alike(2))]) == prize([different])
  expect prize([:deny, red_beats_blue]) == prize([blue_beats_red, :or_else, red_matches_blue])
  expect prize([red_six, red_six]) == prize([red_six])
}

test "an impossible stunt is refused, however many tries it gets" {
  expect prize([different, red_matches_blue]) fails Impossible {}
  expect prize([red_beats_blue, blue_beats_red, :within_two_tries]) fails Impossible {}
  expect prize([:boast(:all_odd), :boast(:total_is(20))]) fails Impossible {}
}

test "a saved offer whose odds have been changed isn't read" {
  saved = json.encode(make_offer(compose([red_six])))
  expect json.try_decode<Offer>(saved) is not none
  expect json.try_decode<Offer>(saved.replace("{1296 * 7776}", "1")) is none
}
