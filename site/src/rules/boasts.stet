// A boast is something that is true or false of one roll.
import json { Json }
import ./dice { Face, Flea, Roll }

pub type Several = Int where 2 <= it <= 5
pub type Total = Int where 5 <= it <= 30

pub type Boast =
  | all_different
  | alike(Several)
  | two_pairs
  | run(Several)
  | all_odd
  | all_even
  | all_at_least(Face)
  | all_at_most(Face)
  | someone_shows(Face)
  | nobody_shows(Face)
  | total_at_least(Total)
  | total_at_most(Total)
  | total_is(Total)
  | shows(Flea, Face)
  | is_odd(Flea)
  | beats(Flea, Flea)
  | matches(Flea, Flea)
  | make_seven(Flea, Flea)
  | beats_all(Flea)

pub Boast is Json

const faces = [1, 2, 3, 4, 5, 6]

pub fn Boast.is_true_of(self, roll: Roll) -> Bool {
  match self {
    :all_different => roll.faces.all(face => roll.showing(face) == 1)
    :alike(count) => roll.faces.any(face => roll.showing(face) >= count)
    :two_pairs => faces.count(face => roll.showing(face) >= 2) == 2
    :run(length) => roll.faces.any(lowest => has_run(roll, lowest, length))
    :all_odd => roll.faces.all(face => face % 2 == 1)
    :all_even => roll.faces.all(face => face % 2 == 0)
    :all_at_least(least) => roll.faces.all(face => face >= least)
    :all_at_most(most) => roll.faces.all(face => face <= most)
    :someone_shows(face) => roll.showing(face) > 0
    :nobody_shows(face) => roll.showing(face) == 0
    :total_at_least(total) => roll.total() >= total
    :total_at_most(total) => roll.total() <= total
    :total_is(total) => roll.total() == total
    :shows(flea, face) => roll.face(flea) == face
    :is_odd(flea) => roll.face(flea) % 2 == 1
    :beats(flea, rival) => roll.face(flea) > roll.face(rival)
    :matches(flea, twin) => roll.face(flea) == roll.face(twin)
    :make_seven(flea, partner) => roll.face(flea) + roll.face(partner) == 7
    :beats_all(flea) => roll.faces.count(face => face >= roll.face(flea)) == 1
  }
}

fn has_run(roll: Roll, lowest: Face, length: Several) -> Bool {
  for face in lowest..lowest + length {
    if roll.showing(face) == 0 { return false }
  }

  true
}
