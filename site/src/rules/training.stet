// Training cards, which move fleas after they've landed.
import json { Json }
import ./dice { Face, Flea, Roll }

pub table Trick | title: Str   | effect: Str                            | takes_two: Bool {
  hop           | "Hop"        | "One flea goes up by 1."               | false
  duck          | "Duck"       | "One flea goes down by 1."             | false
  somersault    | "Somersault" | "One flea flips: 1↔6, 2↔5, 3↔4."       | false
  stand_tall    | "Stand Tall" | "One flea becomes a 6."                | false
  play_dead     | "Play Dead"  | "One flea becomes a 1."                | false
  trapeze       | "Trapeze"    | "Two fleas swap numbers."              | true
  copycat       | "Copycat"    | "One flea copies another."             | true
  seesaw        | "Seesaw"     | "One goes up by 1, another down by 1." | true
}

// Saves know Trapeze by its earlier name.
pub Trick is Json { trapeze as "trade" }

// A trick, and who does it. Only a trick that takes two has a partner.
pub data Nudge { trick: Trick, flea: Flea, partner: Flea? = none }

pub Nudge is Json

// Returns none if the nudge can't be done, or would change nothing and so waste its card.
pub fn Nudge.applied_to(self, roll: Roll) -> Roll? {
  // The fleas that a nudge doesn't name stay as they are.
  claim if result is some(nudged) {
    nudged != roll and every flea: Flea {
      flea == @flea or flea == @partner or nudged.face(flea) == roll.face(flea)
    }
  }

  // It's done whenever its card's words can be, and it does just what they say.
  claim every nudged: Roll {
    (result == nudged) == (nudged != roll and does_as_printed(self, roll, nudged))
  }

  if @trick.takes_two != (@partner is not none) or @partner == @flea { return none }
  partner = @partner else @flea
  (own, other) = new_faces(@trick, roll.face(@flea), roll.face(partner))
  var nudged = roll
  nudged.faces[Int(partner)] = try Face.of(other)
  nudged.faces[Int(@flea)] = try Face.of(own)
  if nudged == roll { none } else { nudged }
}

// The words on each card, as a rule about the rolls before and after.
spec fn does_as_printed(nudge: Nudge, before: Roll, after: Roll) -> Bool {
  (was, now) = (before.face(nudge.flea), after.face(nudge.flea))
  others_stay = every flea: Flea {
    flea == nudge.flea or flea == nudge.partner or after.face(flea) == before.face(flea)
  }

  others_stay and match (nudge.trick, nudge.partner) {
    (:hop, none) => now == was + 1
    (:duck, none) => now == was - 1
    (:somersault, none) => now + was == 7
    (:stand_tall, none) => now == 6
    (:play_dead, none) => now == 1
    (:trapeze, some(other)) => now == before.face(other) and after.face(other) == was
    (:copycat, some(other)) => now == before.face(other) and after.face(other) == now
    (:seesaw, some(other)) => now == was + 1 and after.face(other) == before.face(other) - 1
    else => false
  }
}

// What the flea and its partner show after a trick.
fn new_faces(trick: Trick, own: Face, other: Face) -> (Int, Int) {
  match trick {
    :hop => (own + 1, other)
    :duck => (own - 1, other)
    :somersault => (7 - own, other)
    :stand_tall => (6, other)
    :play_dead => (1, other)
    :trapeze => (other, own)
    :copycat => (other, other)
    :seesaw => (own + 1, other - 1)
  }
}

// Every way to cast a trick, whether or not a given roll allows it.
pub fn Trick.nudges(self) -> List<Nudge> {
  if not @takes_two { return Flea.all.map(flea => Nudge { trick: self, flea }) }
  Flea.all.flat_map(flea => Flea.all
    .filter(other => other != flea)
    .map(partner => Nudge { trick: self, flea, partner }))
}
