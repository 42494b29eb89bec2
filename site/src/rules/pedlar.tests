import ./season { Season }
import ./staging { flop, staged }
import ./tour { shows_per_season }

test "each town has the prices that README.md lists" {
  expect Town.all.map(town => price(:card(:hop), town)) == [30, 120, 360, 900]
  expect Town.all.map(town => price(:boast(:all_odd), town)) == [10, 40, 120, 300]
  expect Town.all.map(town => price(:second_swap, town)) == [10, 40, 120, 300]
  expect Town.all.map(town => price(:pocket, town)) == [100, 400, 1200, 3000]
}

fn is_well_stocked(season: Season) -> Bool {
  wares = season.wares()
  wares is [:card(_), :card(_), :card(_), :boast(_), :boast(_), :second_swap, :pocket]
    and Set.of(wares).size == 7
    and not season.sleeve.any(trick => wares.has(:card(trick)))
    and not season.hand.scraps.any(scrap => scrap is :boast(boast) and wares.has(:boast(boast)))
}

test "she has three cards and two boasts, all different, that weren't held as the show began" (
  seed: Int,
) {
  var season = Season(seed)
  expect is_well_stocked(season)
  season.toggle(copy season.hand.scraps[0])
  season.use_free_swap()
  season.announce()
  season.present()
  season.start_next_show(season.lessons()[0])
  expect season.shows.size == 1 and is_well_stocked(season)
}

test "a swap and a reload leave her wares as they were" (seed: Int) {
  var season = Season(seed)
  season.use_free_swap()
  expect json.decode<Season>(json.encode(season)).wares() == Season(seed).wares()
}

test "her wares are drawn afresh for each show, and any card that isn't held may be among them" {
  carts =
    List.filled_by(shows_per_season, played => staged(shows: List.filled(played, flop())).wares())
  expect Set.of(carts).size == shows_per_season
  expect Trick.all.count(trick => carts.any(wares => wares.has(:card(trick)))) == 6
}
