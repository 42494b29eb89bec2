// A stunt, from when it's announced to its verdict.
part of season

import ../quote { quote }
import ../scraps { compose }
import ../training { Nudge }

// Announces what's on the bill and throws the fleas, unless the ringmaster refuses it.
pub fn Season.announce(edit self) {
  // Whatever has been offered can be announced, on just those terms, and nothing else can.
  claim if old @phase is :composing and quote(@hand.bill) is :offered(quoted) {
    @phase is :performing(act) and act.offer == quoted
  } else {
    identical(self, old self)
  }

  claim if old @phase is :composing and @phase is :performing(act) {
    act.offer.stunt == compose(@hand.bill)
      and act.nudges.is_empty()
      and act.earlier is none
      and act.thrown == fated_roll(@seed, @shows.size, :first_throw)
  }

  if @phase is not :composing { return }
  :offered(offer) = quote(@hand.bill) else return
  @phase = :performing(Act(offer, @throw(:first_throw)))
}

pub fn Season.play(edit self, nudge: Nudge) {
  // Training never changes the sentence, its price, or what was thrown or presented.
  claim if old @phase is :performing(before) {
    @phase is :performing(after)
      and after.offer == before.offer
      and after.earlier == before.earlier
      and after.thrown == before.thrown
  }

  // A card that's up the sleeve and hasn't been played moves the fleas, if they can do it.
  claim if old @phase is :performing(before)
      and @sleeve.has(nudge.trick)
      and not before.has_played(nudge.trick)
      and nudge.applied_to(before.roll()) is some(nudged) {
    @phase is :performing(after)
      and after.nudges == before.nudges + [nudge]
      and after.roll() == nudged
  } else {
    identical(self, old self)
  }

  if not @sleeve.has(nudge.trick) { return }
  if edit @phase is :performing(act) { act.play(nudge) }
}

pub fn Season.take_back(edit self) {
  claim if old @phase is :performing(before) and before.nudges.last() is some(latest) {
    @phase is :performing(after)
      and after.nudges + [latest] == before.nudges
      and after.offer == before.offer
      and after.earlier == before.earlier
      and after.thrown == before.thrown
  } else {
    identical(self, old self)
  }

  if edit @phase is :performing(act) { act.take_back() }
}

// Shows the fleas to the audience. The cards that were played are used up only if they worked.
pub fn Season.present(edit self) {
  // Presenting always moves the show on, to a second roll or to the curtain.
  claim if old @phase is :performing(act) {
    if act.has_roll_to_come() { @phase is :performing(_) } else { @phase is :curtain_call }
  } else {
    identical(self, old self)
  }

  // The shows gain the stunt that was announced, with its verdict, and the earlier ones stay as
  // they were.
  claim if old @phase is :performing(act) and @phase is :curtain_call {
    @shows.last() is some(show)
      and @shows == old @shows + [show]
      and show.offer == act.offer
      and show.first == (act.earlier else act.roll())
      and show.last_roll() == act.roll()
      and show.is_landed() == act.offer.stunt.is_landed_by(act.earlier else act.roll(), act.roll())
  }

  // A second roll is for the same offer, and is a throw of its own, as the price assumes.
  claim if old @phase is :performing(act) and @phase is :performing(next) {
    next.offer == act.offer
      and next.earlier == act.roll()
      and next.thrown == fated_roll(@seed, @shows.size, :second_throw)
      and next.nudges.is_empty()
      and @shows == old @shows
  }

  // A card goes if it was played on a roll that came true, and every other card stays.
  claim if old @phase is :performing(act) {
    every trick: Trick {
      is_spent = act.offer.stunt.is_true_of(act.roll())
        and any nudge in act.nudges { nudge.trick == trick }
      @sleeve.has(trick) == (old @sleeve.has(trick) and not is_spent)
    }
  }

  :performing(act) = copy @phase else return
  sequel = act.present(@throw(:second_throw))
  if act.is_true() { @sleeve.retain(trick => not act.has_played(trick)) }
  match sequel {
    :roll_again(next) => @phase = :performing(next)
    :curtain(show) => {
      @shows.push(show)
      @phase = :curtain_call
    }
  }
}
