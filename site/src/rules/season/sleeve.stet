// The sleeve's room, and how it gains a card, whether by a lesson or a purchase.
part of season

fn sleeve_size(has_pocket: Bool) -> Int {
  if has_pocket { 4 } else { 3 }
}

// How many cards the sleeve can hold.
pub fn Season.room(self) -> Int { sleeve_size(@has_pocket) }

pub fn Season.is_sleeve_full(self) -> Bool { @sleeve.size == @room() }

// A card is given up for a new one if the sleeve is full, and only then.
fn Season.makes_room(self, given_up: Trick?) -> Bool {
  if given_up is some(card) {
    @is_sleeve_full() and @sleeve.has(card)
  } else {
    not @is_sleeve_full()
  }
}

// What the sleeve would be after gaining a card.
pub fn Season.sleeve_with(self, card: Trick, given_up: Trick?) -> List<Trick> {
  @sleeve.filter(held => held != given_up) + [card]
}

// A full sleeve gives up a card that it holds, and any other gives up nothing.
spec fn is_room_made(sleeve: [Trick], room: Int, given_up: Trick?) -> Bool {
  if sleeve.size < room {
    given_up is none
  } else {
    any held in sleeve { held == given_up }
  }
}

spec fn has_gained(before: [Trick], after: [Trick], card: Trick, given_up: Trick?) -> Bool {
  if given_up is some(gone) {
    after == before.filter(held => held != gone) + [card]
  } else {
    after == before + [card]
  }
}
