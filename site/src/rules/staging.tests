// Helpers that set up a season, or a show, just as a test wants it.
import json
import ./act { Act, Show }
import ./dice { Face, Roll }
import ./odds { make_offer }
import ./pedlar { Ware }
import ./scraps { Scrap, compose }
import ./season { Phase, Season }
import ./training { Trick }

pub const red_six = Scrap.boast(:shows(:red, 6))
pub const red_odd = Scrap.boast(:is_odd(:red))
pub const red_beats_blue = Scrap.boast(:beats(:red, :blue))
pub const red_matches_blue = Scrap.boast(:matches(:red, :blue))
pub const different = Scrap.boast(:all_different)
pub const four_alike = Scrap.boast(:alike(4))
pub const all_odd = Scrap.boast(:all_odd)

// Some wares that the pedlar could have, for the hand that's staged below.
pub const usual_stock: List<Ware> = [
  :card(:copycat),
  :card(:play_dead),
  :card(:seesaw),
  :boast(:two_pairs),
  :boast(:run(4)),
  :second_swap,
  :pocket,
]

// A show in which every roll comes up with these faces.
pub fn show_of(scraps: [Scrap], faces: [Face; 5]) -> Show {
  var act = Act(make_offer(compose(scraps)), Roll { faces })
  loop {
    match act.present(Roll { faces }) {
      :roll_again(next) => act = next
      :curtain(show) => return show
    }
  }
}

pub fn show_of_two_rolls(scraps: [Scrap], first: [Face; 5], second: [Face; 5]) -> Show {
  act = Act(make_offer(compose(scraps)), Roll { faces: first })
  :roll_again(next) = act.present(Roll { faces: second }) else panic("one roll was enough")
  :curtain(show) = next.present(Roll { faces: second }) else panic("two rolls weren't enough")
  show
}

pub fn flop() -> Show { show_of([four_alike], [6, 1, 2, 3, 4]) }
pub fn won_60() -> Show { show_of([red_six], [6, 1, 2, 3, 4]) }
pub fn won_498() -> Show { show_of([four_alike], [3, 3, 3, 3, 5]) }
pub fn won_12960() -> Show { show_of([:boast(:alike(5))], [6, 6, 6, 6, 6]) }

// No stunt pays more than this one's 604,661,760 crowns.
pub fn jackpot() -> Show {
  show_of([:boast(:alike(5)), red_six, :twice_in_a_row], [6, 6, 6, 6, 6])
}

// A season whose hand has these boasts and twists. It's read from a save, in which the free swap is
// "may_redraw".
pub fn staged(
  seed: Int = 1,
  boasts: List<Scrap> = [red_six, red_beats_blue, red_matches_blue, different, four_alike, all_odd],
  twists: [Scrap; 2] = [:deny, :twice_in_a_row],
  sleeve: List<Trick> = [:hop, :somersault],
  shows: List<Show> = [],
  phase: Phase = :composing,
  stock: List<Ware>? = none,
  has_pocket: Bool = false,
) -> Season {
  scraps = boasts + [twists[0], twists[1]]
  json.decode<Season>(
    json.fill(
      `{"seed": ?, "hand": {"scraps": ?, "bill": []}, "may_redraw": true, "sleeve": ?, "shows": ?, "phase": ?, "stock": ?, "has_pocket": ?}`,
      seed,
      scraps,
      sleeve,
      shows,
      phase,
      stock,
      has_pocket,
    )
  )
}

// The fleas have just landed on these faces.
pub fn thrown(scraps: [Scrap], faces: [Face; 5]) -> Phase {
  :performing(Act(make_offer(compose(scraps)), Roll { faces }))
}
