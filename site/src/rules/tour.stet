// The towns of a season, and what each one charges for its hall.
import ./act { Show }
import ./odds { base_prize, pair_count }

pub table Town | title: Str   | rent: Int {
  itchfield    | "Itchfield"  | 100
  nippenham    | "Nippenham"  | 400
  scratchby    | "Scratchby"  | 1200
  palace       | "The Palace" | 3000
}

pub const shows_per_town = 3
pub const shows_per_season = 12

// Shows are numbered from 0, through the whole season.
pub fn town_of(show_number: Int) -> Town { Town.all[show_number / shows_per_town] }

pub fn Town.shows(self, season: [Show]) -> [Show] {
  first = Int(self) * shows_per_town
  season[min(first, season.size)..min(first + shows_per_town, season.size)]
}

pub fn takings(shows: [Show]) -> Int { shows.sum(show => show.winnings()) }

// Each town's rent has to be won in that town, so one lucky night can't pay for the whole tour.
pub fn Town.owed(self, season: [Show]) -> Int {
  claim result == max(0, @rent - won_in(self, season))

  max(0, @rent - takings(@shows(season)))
}

// All that has gone into the purse, which is what each town has won beyond its rent.
pub fn surplus(season: [Show]) -> Int {
  claim result
    == won_beyond_rent(:itchfield, season)
      + won_beyond_rent(:nippenham, season)
      + won_beyond_rent(:scratchby, season)
      + won_beyond_rent(:palace, season)

  Town.all.sum(town => town.surplus(season))
}

fn Town.surplus(self, season: [Show]) -> Int {
  claim result == won_beyond_rent(self, season)
  claim 0 <= result <= shows_per_town * base_prize * pair_count

  max(0, takings(@shows(season)) - @rent)
}

// How much of a prize that's won in the next show would go into the purse.
pub fn purse_share(prize: Int, season: [Show]) -> Int {
  max(0, prize - town_of(season.size).owed(season))
}

// The purse gains just what the offer said it would.
pub proof fn a_prize_fills_the_purse_as_offered(season: List<Show>, show: Show) {
  require season.size < shows_per_season
  claim surplus(season + [show]) == surplus(season) + purse_share(show.winnings(), season)
}

spec fn won_beyond_rent(town: Town, season: [Show]) -> Int {
  max(0, won_in(town, season) - town.rent)
}

// The first town has shows 0, 1 and 2, the next has 3, 4 and 5, and so on.
spec fn won_in(town: Town, season: [Show]) -> Int {
  first = 3 * Int(town)
  won_at(first, season) + won_at(first + 1, season) + won_at(first + 2, season)
}

spec fn won_at(show_number: Int, season: [Show]) -> Int {
  season.get(show_number)?.winnings() else 0
}

spec fn has_just_played(town: Town, season: [Show]) -> Bool { season.size == 3 * (Int(town) + 1) }

pub type Ending = run_out_of(Town) | triumph

pub fn ending(season: [Show]) -> Ending? {
  claim if season.size == shows_per_season { result is not none }

  // Nobody is run out of a town before its last show, or with its rent won.
  claim every town: Town {
    (result == Ending.run_out_of(town))
      == (has_just_played(town, season) and won_in(town, season) < town.rent)
  }

  claim (result == Ending.triumph)
    == (has_just_played(:palace, season) and won_in(:palace, season) >= Town.palace.rent)

  if season.is_empty() or season.size % shows_per_town != 0 { return none }
  town = town_of(season.size - 1)
  if town.owed(season) > 0 { return :run_out_of(town) }
  if season.size == shows_per_season { :triumph } else { none }
}
