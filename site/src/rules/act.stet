// An act is an announced stunt while it's being performed, and a show is one that's over.
import json { Json }
import ./dice { Roll }
import ./odds { Offer }
import ./training { Nudge, Trick }

// The rolls are as the audience saw them, after any nudges.
pub type Show { pub readonly offer: Offer, pub readonly first: Roll, pub readonly second: Roll? }
  claim (@second is not none) == @offer.stunt.needs_second_roll(@first)

pub Show is Json

pub fn Show.last_roll(self) -> Roll { @second else @first }

pub fn Show.is_landed(self) -> Bool { @offer.stunt.is_landed_by(@first, @last_roll()) }

pub fn Show.winnings(self) -> Int {
  // A landing is paid what was offered, and a flop is neither paid nor fined.
  claim result
    == if @offer.stunt.is_landed_by(@first, @second else @first) { @offer.prize() } else { 0 }

  if @is_landed() { @offer.prize() } else { 0 }
}

pub type Act {
  pub readonly offer: Offer,
  // The first roll, once it has been presented and a second is under way.
  pub readonly earlier: Roll?,
  pub readonly thrown: Roll,
  pub readonly nudges: List<Nudge>,
}
  claim if @earlier is some(first) { @offer.stunt.needs_second_roll(first) }
  // No card is played twice.
  // allow(slow-guard): There are only eight tricks, so a longer list is refused at once.
  claim every later in 0..@nudges.size {
    every sooner in 0..later { @nudges[sooner].trick != @nudges[later].trick }
  }
  // Training changes neither the sentence, its price, nor what was thrown or presented.
  claim every method {
    @offer == old @offer and @earlier == old @earlier and @thrown == old @thrown
  }

pub Act is Json

pub fn Act.new(offer: Offer, thrown: Roll) -> Act {
  Act { offer, earlier: none, thrown, nudges: [] }
}

// Each nudge starts from where the ones before it left the fleas.
spec fn after_nudges(thrown: Roll, nudges: [Nudge]) -> Roll {
  latest = nudges.last() else return thrown
  before = after_nudges(thrown, nudges[..nudges.size - 1])
  latest.applied_to(before) else before
}

// The fleas as they now lie.
pub fn Act.roll(self) -> Roll {
  claim result == after_nudges(@thrown, @nudges)

  var roll = @thrown
  for nudge in @nudges { roll = nudge.applied_to(roll) else roll }

  roll
}

pub fn Act.is_true(self) -> Bool { @offer.stunt.is_true_of(@roll()) }

pub fn Act.has_roll_to_come(self) -> Bool {
  @earlier is none and @offer.stunt.needs_second_roll(@roll())
}

pub fn Act.played(self) -> List<Trick> { @nudges.map(nudge => nudge.trick) }

pub fn Act.has_played(self, trick: Trick) -> Bool { @nudges.any(nudge => nudge.trick == trick) }

// Does nothing if the card has been played already, or the fleas can't do it.
pub fn Act.play(edit self, nudge: Nudge) {
  spec is_fresh = every played in old @nudges { played.trick != nudge.trick }
  claim if is_fresh and nudge.applied_to(old @roll()) is some(nudged) {
    @nudges == old @nudges + [nudge] and @roll() == nudged
  } else {
    identical(self, old self)
  }

  if @has_played(nudge.trick) or nudge.applied_to(@roll()) is none { return }
  @nudges.push(nudge)
}

pub fn Act.take_back(edit self) {
  // Only the last nudge is undone.
  claim if old @nudges.last() is some(latest) {
    @nudges + [latest] == old @nudges
  } else {
    identical(self, old self)
  }

  _ = @nudges.pop()
}

pub type Sequel = roll_again(Act) | curtain(Show)

// Presents the fleas as they lie. If the stunt needs another roll, they land on `next_throw`.
pub fn Act.present(self, next_throw: Roll) -> Sequel {
  // The offer never changes, and the verdict is on the sentence in it and the rolls that were
  // shown.
  claim match result {
    :roll_again(act) => act.offer == @offer and act.earlier == @roll() and act.roll() == next_throw
    :curtain(show) => show.offer == @offer
      and show.is_landed() == @offer.stunt.is_landed_by(@earlier else @roll(), @roll())
  }

  // The show has the very rolls that were shown.
  claim if result is :curtain(show) {
    show.first == (@earlier else @roll()) and show.last_roll() == @roll()
  }

  claim (result is :roll_again(_)) == @has_roll_to_come()

  roll = @roll()
  if @earlier is some(first) { return :curtain(Show { offer: @offer, first, second: roll }) }
  if not @offer.stunt.needs_second_roll(roll) {
    return :curtain(Show { offer: @offer, first: roll, second: none })
  }

  :roll_again(Act { offer: @offer, earlier: roll, thrown: next_throw, nudges: [] })
}
