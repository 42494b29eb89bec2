import random

fn is_well_dealt(hand: Hand) -> Bool {
  Set.of(hand.scraps).size == 8 and hand.scraps.count(scrap => scrap is :boast(_)) == 6
}

fn dealt(seed: Int) -> Hand {
  var rng = random.new(seed)
  Hand.deal(edit rng)
}

test "a scrap is pasted at the end of the bill, and peeled off by a second pick" {
  var hand = dealt(1)
  [a, b, c, ..] = copy hand.scraps else panic("the hand is short")
  for scrap in [c, a, b, a] { hand.toggle(scrap) }

  expect hand.bill == [c, b]
}

test "a scrap that isn't held can't be pasted" {
  var hand = dealt(1)
  hand.toggle(:boast(:total_is(5)))
  hand.move(:boast(:total_is(5)), none)
  expect hand.bill.is_empty()
}

test "scraps can be moved along the bill" {
  var hand = dealt(1)
  [a, b, c, ..] = copy hand.scraps else panic("the hand is short")
  for scrap in [a, b, c] { hand.toggle(scrap) }

  hand.move(c, a)
  expect hand.bill == [c, a, b]
  hand.move(c, none)
  expect hand.bill == [a, b, c]
  hand.move(a, c)
  expect hand.bill == [b, a, c]
}

test "replaced scraps are new ones, and the others keep their places" (
  seed: Int,
  picks: [Bool; 8],
) {
  var hand = dealt(seed), rng = random.new(seed)
  before = copy hand.scraps
  for place, scrap in before {
    if picks[place] { hand.toggle(scrap) }
  }

  var after_show = copy hand, swapped = copy hand
  after_show.replace_used(edit rng)
  swapped.replace_unused(edit rng)
  expect is_well_dealt(hand) and is_well_dealt(after_show) and is_well_dealt(swapped)
  expect after_show.bill.is_empty() and swapped.bill == hand.bill
  for place, scrap in before {
    expect (swapped.scraps[place] == scrap) == picks[place]
    expect before.has(after_show.scraps[place]) == not picks[place]
  }
}
