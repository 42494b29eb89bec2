// Playing a training card takes two or three clicks: the card, a flea, and perhaps its partner.
import ./game
import ./rules/act { Act }
import ./rules/dice { Face, Flea }
import ./rules/training { Nudge, Trick }

pub data Aim { trick: Trick, lead: Flea? = none }

var chosen: Aim? = none
var chosen_in: Act? = none

// A choice lapses as soon as the act moves on, in this tab or another.
pub live aim: Aim? = if @chosen_in == game.act { @chosen } else { none }

pub fn can_play(trick: Trick) -> Bool {
  act = game.act else return false
  not game.is_airborne and not act.has_played(trick) and trick.nudges().any(is_possible)
}

fn is_possible(nudge: Nudge) -> Bool { nudge.applied_to(game.fleas) is not none }

pub fn choose_card(trick: Trick) {
  if @aim?.trick == trick { return cancel() }
  @chosen = Aim { trick }
  @chosen_in = game.act
  if Flea.all.first_where(can_pick) is some(flea) { Window.focus("flea-{flea.name}") }
}

pub fn cancel() { @chosen = none }

// The nudge that a click on this flea would complete.
fn nudge_for(flea: Flea) -> Nudge? {
  Aim { trick, lead } = try @aim
  if not trick.takes_two { return Nudge { trick, flea } }
  Nudge { trick, flea: try lead, partner: flea }
}

pub fn can_pick(flea: Flea) -> Bool {
  Aim { trick, lead } = @aim else return false
  if nudge_for(flea) is some(nudge) { return flea == lead or is_possible(nudge) }
  trick.nudges().any(nudge => nudge.flea == flea and is_possible(nudge))
}

// What this flea would show after a click on it, if that would change it.
pub fn preview(flea: Flea) -> Face? {
  face = (try (try nudge_for(flea)).applied_to(game.fleas)).face(flea)
  if face == game.fleas.face(flea) { none } else { face }
}

pub fn pick(flea: Flea) {
  Aim { trick, lead } = @aim else return
  if flea == lead {
    @chosen = Aim { trick }
  } else if nudge_for(flea) is some(nudge) {
    cancel()
    game.play(nudge)
    Window.focus(if game.act?.is_true() == true { "present" } else { "sleeve" })
  } else {
    @chosen = Aim { trick, lead: flea }
  }
}
