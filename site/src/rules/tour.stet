// The towns of a season, and what each one charges for its hall.
import ./act { Show }

pub table Town | title: Str   | rent: Int {
  itchfield    | "Itchfield"  | 100
  nippenham    | "Nippenham"  | 400
  scratchby    | "Scratchby"  | 1200
  palace       | "The Palace" | 3000
}

pub const shows_per_town = 3
pub const shows_per_season = 12

// Shows are numbered from 0, through the whole season.
pub fn town_of(show_number: Int) -> Town { Town.all[show_number / shows_per_town] }

pub fn Town.shows(self, season: [Show]) -> [Show] {
  first = Int(self) * shows_per_town
  season[min(first, season.size)..min(first + shows_per_town, season.size)]
}

pub fn takings(shows: [Show]) -> Int { shows.sum(show => show.winnings()) }

// Each town's rent has to be won in that town, so one lucky night can't pay for the whole tour.
pub fn Town.owed(self, season: [Show]) -> Int { max(0, @rent - takings(@shows(season))) }

pub type Ending = run_out_of(Town) | triumph

pub fn ending(season: [Show]) -> Ending? {
  claim if season.size == shows_per_season { result is not none }

  if season.is_empty() or season.size % shows_per_town != 0 { return none }
  town = town_of(season.size - 1)
  if town.owed(season) > 0 { return :run_out_of(town) }
  if season.size == shows_per_season { :triumph } else { none }
}
