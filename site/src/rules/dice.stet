// The five fleas, and every way in which they can land.
import json { Json }

pub table Flea | title: Str {
  red          | "Red"
  blue         | "Blue"
  gold         | "Gold"
  green        | "Green"
  violet       | "Violet"
}

pub Flea is Json

pub type Face = Int where 1 <= it <= 6

// The faces are in the order of `Flea.all`.
pub data Roll { faces: [Face; 5] }

pub Roll is Json

pub const roll_count = 6 * 6 * 6 * 6 * 6

// Rolls are numbered like an odometer, on which Red turns slowest and Violet fastest.
pub type RollNumber = Int where 0 <= it < roll_count

pub fn roll_at(number: RollNumber) -> Roll {
  Roll {
    faces: [
      number / 1296 + 1,
      number / 216 % 6 + 1,
      number / 36 % 6 + 1,
      number / 6 % 6 + 1,
      number % 6 + 1,
    ],
  }
}

pub fn Roll.number(self) -> RollNumber {
  (@faces[0] - 1) * 1296
    + (@faces[1] - 1) * 216
    + (@faces[2] - 1) * 36
    + (@faces[3] - 1) * 6
    + (@faces[4] - 1)
}

// Going through the numbers meets every roll, and meets none of them twice.
pub proof fn every_roll_has_one_number(roll: Roll, number: RollNumber) {
  claim roll_at(roll.number()) == roll
  claim roll_at(number).number() == number
}

pub fn Roll.face(self, flea: Flea) -> Face { @faces[Int(flea)] }

pub fn Roll.total(self) -> Int { @faces.sum() }

// How many fleas show this face.
pub fn Roll.showing(self, face: Int) -> Int { @faces.count(shown => shown == face) }
