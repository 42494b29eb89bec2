import ./staging { flop, won_12960, won_60 }

test "the towns fill the season" {
  expect Town.all.size * shows_per_town == shows_per_season
  expect [0, 2, 3, 11].map(town_of) == [:itchfield, :itchfield, :nippenham, :palace]
}

test "a season ends in the first town whose rent isn't paid, once its three shows are over" {
  expect ending([]) is none and ending([flop(), flop()]) is none
  expect Town.itchfield.owed([flop(), won_60()]) == 40
  expect ending([flop(), won_60(), flop()]) == Ending.run_out_of(:itchfield)
  expect ending([flop(), won_60(), won_60()]) is none
}

test "one town's takings don't pay the next town's rent" {
  shows = [won_12960(), flop(), flop(), won_60(), flop(), flop()]
  expect Town.nippenham.owed(shows) == Town.nippenham.rent - 60
  expect ending(shows) == Ending.run_out_of(:nippenham)
}

test "a season is a triumph only if the last rent is paid too" {
  eleven = List.filled(9, won_12960()) + [flop(), flop()]
  expect ending(eleven + [won_12960()]) == Ending.triumph
  expect ending(eleven + [won_60()]) == Ending.run_out_of(:palace)
}

test "only what's won beyond a town's own rent goes into the purse" {
  expect surplus([]) == 0 and surplus([won_60()]) == 0
  expect surplus([won_60(), flop(), won_60()]) == 20
  expect surplus([won_60(), flop(), won_60(), won_60()]) == 20
  expect surplus(List.filled(12, won_12960())) == 12 * 12_960 - (100 + 400 + 1200 + 3000)
}
