// The scraps that can be dealt.
import random { Rng }
import ./boasts { Boast }
import ./dice { Flea }
import ./scraps { Scrap }

pub const twists: List<Scrap> = [:deny, :or_else, :twice_in_a_row, :within_two_tries]

// A family is drawn first, and then one of its boasts. Otherwise the many ways to name two fleas
// would crowd out the rest.
pub fn families() -> List<List<Boast>> {
  rivals =
    Flea.all.flat_map(one => Flea.all.filter(other => other != one).map(other => (one, other)))
  pairs = rivals.filter(((one, other)) => Int(one) < Int(other))
  [
    [:all_different, :two_pairs],
    [:alike(2), :alike(3), :alike(4)],
    [:run(3), :run(4), :run(5)],
    [:all_odd, :all_even, :all_at_least(3), :all_at_least(4), :all_at_most(3), :all_at_most(4)],
    [
      :someone_shows(1), :someone_shows(4), :someone_shows(6), :nobody_shows(1), :nobody_shows(3),
      :nobody_shows(6),
    ],
    [
      :total_at_least(18), :total_at_least(21), :total_at_most(14), :total_at_most(17),
      :total_is(15), :total_is(20),
    ],
    Flea.all.flat_map(flea => [
      Boast.shows(flea, 1),
      :shows(flea, 3),
      :shows(flea, 6),
      :is_odd(flea),
    ]),
    rivals.map(((flea, rival)) => Boast.beats(flea, rival)),
    pairs.flat_map(((one, other)) => [Boast.matches(one, other), :make_seven(one, other)]),
    Flea.all.map(flea => Boast.beats_all(flea)),
  ]
}

pub fn draw_boast(edit rng: Rng, held: [Scrap]) -> Scrap {
  claim result is :boast(_) and not held.has(result)

  unheld = families().map(family => family.filter(boast => not held.has(:boast(boast))))
  family = rng.choice(unheld.filter(boasts => not boasts.is_empty()))
    else panic("a hand can't hold every boast")
  :boast(family[rng.below(family.size)])
}

pub fn draw_twist(edit rng: Rng, held: [Scrap]) -> Scrap {
  rng.choice(twists.filter(twist => not held.has(twist)))
    else panic("a hand can't hold every twist")
}
