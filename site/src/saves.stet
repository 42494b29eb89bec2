// What's kept in the browser, apart from the choice of sound, which band.stet keeps as "muted".
//
// The season and the record each have a slot in the area :unsent, since only that area outlasts a
// crash. Earlier pages saved both in :local. All that's here only for those has "old" in its name.
part of game

import storage

// This is played when there's no season to read. It isn't saved until the first move.
var first_season = fresh_season()

live saved_season = storage.slot("season", @first_season, area: :unsent)

// Saves know the record by its earlier name.
live saved_record = storage.slot("best_takings", 0, area: :unsent)

// This page reads these, and never writes them.
live old_season = storage.slot("season", @first_season)
live old_record = storage.slot("best_takings", 0)

// The old season counts only until there's a later save, even one that can't be read.
live is_old_season_current = @saved_season.found is none and not @saved_season.is_unreadable

pub live season = if @is_old_season_current { @old_season.value } else { @saved_season.value }

// The most that any earlier season in this browser has won.
pub live record = max(@saved_record.value, @old_record.value)

// Whether the season on show is a new one, in place of a save that can't be read. A slot keeps the
// last season that it found, so a tab that was open before the damage plays on.
pub live is_save_lost = if @is_old_season_current {
  @old_season.found is none and @old_season.is_unreadable
} else {
  @saved_season.found is none
}

// Reads the season again, and returns true if this tab had missed a change to it.
fn catch_up() -> Bool {
  on_show = copy @season
  was_save_lost = copy @is_save_lost
  @saved_season.read_again()
  @old_season.read_again()
  @season != on_show or @is_save_lost != was_save_lost
}

// This takes the place of any old season, so the old record is carried over with it.
fn save(moved: Season) {
  @saved_season.set(moved)
  if @old_record.value > @saved_record.value { raise_record(@old_record.value) }
}

fn raise_record(won: Int) { @saved_record.change(best => best = max(best, won)) }

// A reload can cut short the copy that takes a move to the disk. Any write to the area, even this
// one of nothing, has all of it copied again.
task finish_saving { _ = Storage.set(:unsent, "nothing", none) }
