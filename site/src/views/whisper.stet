// The trainer, who whispers from the wings while a stunt is being performed.
import icons { Icon }
import ../aiming { Aim }
import ../game
import ../rules/act { Act }
import ../rules/training { Nudge }

pub view Whisper(act: Act) {
  var wants_hint = false

  live advice = game.playbook?.advice(act)

  <div class="whisper">
    <p role="status">
      if aiming.aim is some(aim) and not (@wants_hint and @advice?.trick == aim.trick) {
        {instruction(aim)}
      } else if @advice is some(nudge) {
        if @wants_hint {
          {hint(nudge)}
        } else {
          "Psst! He’s not looking, and your cards can save this roll."
        }
      } else {
        {assessment(act)}
      }
    </p>
    if aiming.aim is none and @advice is not none and not @wants_hint {
      <button class="quiet" on.click={@wants_hint = true}>
        <Icon name={icons.lightbulb}/>"Tell me how"
      </button>
    }
  </div>
}

fn instruction(aim: Aim) -> Text {
  match (aim.trick, aim.lead) {
    (:trapeze, none) => "Pick the first flea to swap."
    (:trapeze, some(lead)) => "Pick the flea that {lead.title} swaps with."
    (:copycat, none) => "Pick the flea that will change."
    (:copycat, some(lead)) => "Pick the flea that {lead.title} copies."
    (:seesaw, none) => "Pick the flea that goes up."
    (:seesaw, some(_)) => "Pick the flea that goes down."
    else => "Pick a flea for {aim.trick.title}."
  }
}

fn hint(nudge: Nudge) -> Text {
  partner = nudge.partner else return "Play {nudge.trick.title} on {nudge.flea.title}."
  "Play {nudge.trick.title} on {nudge.flea.title}, then {partner.title}."
}

// What there is to say when no card would help.
fn assessment(act: Act) -> Str {
  if act.is_true() {
    if act.nudges.is_empty() {
      "No tricks needed. Keep your cards for later."
    } else {
      "That’s it! Now look innocent."
    }
  } else if game.playbook?.prospect(act.thrown.number(), []) != :lost {
    "Not that way. Take it back, and try something else."
  } else if game.season.sleeve.is_empty() {
    "You have no cards to save this roll."
  } else {
    "No card can save this roll. You’ll keep them all."
  }
}
