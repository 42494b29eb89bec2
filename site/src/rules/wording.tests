import ./dice { Roll }
import ./heckler { heckler_agrees }
import ./scraps { Scrap, compose }
import ./staging { different, red_beats_blue }
import ./stunt { Tries }

const three_alike = Scrap.boast(:alike(3))

test "a sentence shows how its scraps are grouped" {
  expect sentence(compose([different])) == "All five are different!"
  expect sentence(compose([different, red_beats_blue, :twice_in_a_row]))
    == "Twice in a row: all five are different, and Red beats Blue!"
  expect sentence(compose([different, three_alike, red_beats_blue]))
    == "All five are different, and at least three are alike, and Red beats Blue!"
  expect sentence(compose([different, :or_else, three_alike, :deny, red_beats_blue]))
    == "Either all five are different or at least three are alike (or both), and Red does not beat Blue!"
}

test "each boast and its denial mean what they say" (term: Term, rolls: [Roll; 20]) {
  said = sentence(Stunt { clauses: [Clause { terms: [term] }] })
  for roll in rolls {
    pips = roll.faces.map(face => Int(face))
    expect term.is_true_of(roll) == heckler_agrees(said, pips, pips)
  }
}

test "a stunt is judged as someone who only heard it would judge it" (
  terms: [Term; 3],
  tries: Tries,
  first: Roll,
  second: Roll,
) {
  clauses: List<Clause> = [Clause { terms: [terms[0], terms[1]] }, Clause { terms: [terms[2]] }]
  stunt = Stunt { clauses, tries }
  heard = heckler_agrees(
    sentence(stunt),
    first.faces.map(face => Int(face)),
    second.faces.map(face => Int(face)),
  )
  expect stunt.is_landed_by(first, second) == heard
}
