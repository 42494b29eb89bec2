// The scraps that the player holds, and the bill on which some of them are pasted.
import json { Json }
import random { Rng }
import ./boasts { Boast }
import ./deck
import ./scraps { Scrap }

const boasts_held = 6
const twists_held = 2

// A scrap keeps its place in the hand while it's on the bill.
pub type Hand { pub readonly scraps: List<Scrap>, pub readonly bill: List<Scrap> }
  claim @scraps.size == boasts_held + twists_held
  // allow(slow-guard): The inner loop is over eight scraps.
  claim every scrap in @bill { @scraps.has(scrap) }

pub Hand is Json

pub fn Hand.deal(edit rng: Rng) -> Hand {
  var scraps = List<Scrap>()
  for place in 0..boasts_held + twists_held { scraps.push(draw(edit rng, place, scraps)) }

  Hand { scraps, bill: [] }
}

fn draw(edit rng: Rng, place: Int, held: [Scrap]) -> Scrap {
  if place < boasts_held {
    deck.draw_boast(edit rng, held)
  } else {
    deck.draw_twist(edit rng, held)
  }
}

// Pastes a scrap at the end of the bill, or peels it off if it's there already.
pub fn Hand.toggle(edit self, scrap: Scrap) {
  claim @bill
    == if old @bill.has(scrap) or not @scraps.has(scrap) {
      old @bill.filter(other => other != scrap)
    } else {
      old @bill + [scrap]
    }

  if @bill.has(scrap) {
    @bill.retain(other => other != scrap)
  } else if @scraps.has(scrap) {
    @bill.push(scrap)
  }
}

// Moves a scrap on the bill to just before another, or else to the end.
pub fn Hand.move(edit self, scrap: Scrap, before: Scrap?) {
  // Dragging never adds a scrap or loses one.
  claim is_permutation(@bill, old @bill)

  from = @bill.find(scrap) else return
  _ = @bill.remove(from)
  @bill.insert(@bill.find_where(other => other == before) else @bill.size, scrap)
}

pub fn Hand.clear_bill(edit self) { @bill.clear() }

pub fn Hand.is_all_on_bill(self) -> Bool { @scraps.all(scrap => @bill.has(scrap)) }

// The old boast comes off the bill, and the new one takes its place in the hand.
pub fn Hand.replace_boast(edit self, gone: Boast, fresh: Boast) {
  claim every place, scrap in old @scraps {
    @scraps[place] == if scrap == :boast(gone) { Scrap.boast(fresh) } else { scrap }
  }

  claim @bill == old @bill.filter(scrap => scrap != :boast(gone))

  self = Hand {
    scraps: @scraps.map(scrap => if scrap == :boast(gone) { Scrap.boast(fresh) } else { scrap }),
    bill: @bill.filter(scrap => scrap != :boast(gone)),
  }
}

// Draws a new scrap for each one that's on the bill.
pub fn Hand.replace_used(edit self, edit rng: Rng) {
  claim every place, scrap in old @scraps { old @bill.has(scrap) or @scraps[place] == scrap }

  unused = @scraps.filter(scrap => not @bill.has(scrap))
  self = Hand { scraps: replaced(edit rng, @scraps, unused), bill: [] }
}

// Draws a new scrap for each one that isn't on the bill.
pub fn Hand.replace_unused(edit self, edit rng: Rng) {
  @scraps = replaced(edit rng, @scraps, @bill)
}

fn replaced(edit rng: Rng, scraps: [Scrap], kept: [Scrap]) -> List<Scrap> {
  claim result.size == scraps.size
  claim every place, scrap in scraps {
    if kept.has(scrap) { result[place] == scrap }
  }

  var fresh = List<Scrap>()
  for place, scrap in scraps {
    fresh.push(if kept.has(scrap) { scrap } else { draw(edit rng, place, scraps + copy fresh) })
  }

  fresh
}
