import random
import ./deck
import ./dice { Roll }
import ./odds { count_ways, make_offer, pair_count }
import ./scraps { Scrap, compose }
import ./staging { different, four_alike, red_beats_blue, red_six }

fn playbook(scraps: [Scrap], cards: [Trick]) -> Playbook {
  Playbook(compose(scraps), Drills(cards))
}

test "with no cards, the true odds are the ringmaster's" {
  for bill in [[different, red_six], [red_six, :twice_in_a_row], [four_alike, :within_two_tries]] {
    expect playbook(bill, []).ways() == count_ways(compose(bill))
  }
}

test "cards work together, in whichever order suits" {
  // Hop saves a 5 and Somersault saves a 1. Together they save a 2, but never a 3 or a 4.
  expect playbook([red_six], [:hop]).ways() == pair_count * 2 / 6
  expect playbook([red_six], [:hop, :somersault]).ways() == pair_count * 4 / 6
  expect playbook([red_six], [:stand_tall]).ways() == pair_count
}

test "one card can't save both rolls, but it's still there after a first try that fails" {
  // Red rolls 6 and 6, 6 and 5, or 5 and 6.
  expect playbook([red_six, :twice_in_a_row], [:hop]).ways() == pair_count * 3 / 36
  expect playbook([red_six, :within_two_tries], [:hop]).ways() == pair_count * (36 - 16) / 36
}

// This tries every order of the cards, and is none if no order works.
fn fewest_cards(stunt: Stunt, roll: Roll, cards: [Trick]) -> Int? {
  if stunt.is_true_of(roll) { return 0 }
  var counts = List<Int>()
  for card in cards {
    for nudge in card.nudges() {
      nudged = nudge.applied_to(roll) else continue
      counts.push(
        1 + (fewest_cards(stunt, nudged, cards.filter(other => other != card)) else continue)
      )
    }
  }

  counts.min()
}

test "following the advice saves just the rolls that a search does, with as few cards" {
  set_time_limit(120s)
  stunt = compose([four_alike, red_beats_blue])
  sleeve: List<Trick> = [:seesaw, :duck, :copycat]
  book = Playbook(stunt, Drills(sleeve))
  offer = make_offer(stunt)
  for number in 0..roll_count by 13 {
    fewest = fewest_cards(stunt, roll_at(number), sleeve)
    act = follow_advice(book, Act(offer, roll_at(number)))
    expect act.is_true() == (fewest is not none) and act.nudges.size == (fewest else 0)
    expect book.prospect(number, []) == match fewest {
      none => Prospect.lost
      some(0) => :honest
      else => :savable
    }
  }
}

// Whether some of these cards, in some order, make the stunt true.
fn can_save(stunt: Stunt, roll: Roll, cards: [Trick]) -> Bool {
  fewest_cards(stunt, roll, cards) is not none
}

fn count_saved(stunt: Stunt, cards: [Trick]) -> Int {
  List.filled_by(roll_count, number => roll_at(number)).count(roll => can_save(stunt, roll, cards))
}

test "the chance with two cards is what a search of every roll finds" {
  set_time_limit(120s)
  (one, other) = each(
    (Trick.hop, Trick.stand_tall),
    (:trapeze, :duck),
    (:play_dead, :seesaw),
    (:somersault, :copycat),
  )
  bill: List<Scrap> = [red_beats_blue, :boast(:total_at_least(21)), :boast(:shows(:gold, 3))]
  stunt = compose(bill)
  ways_to_split: List<(List<Trick>, List<Trick>)> = [
    ([], [one, other]),
    ([one], [other]),
    ([other], [one]),
    ([one, other], []),
  ]
  hopes = ways_to_split.map(((_, kept)) => count_saved(stunt, kept))
  var doubles = 0, retries = 0
  for number in 0..roll_count {
    var best_hope = 0
    for at, (spent, _) in ways_to_split {
      if can_save(stunt, roll_at(number), spent) { best_hope = max(best_hope, hopes[at]) }
    }

    doubles += best_hope
    retries += if can_save(stunt, roll_at(number), [one, other]) { roll_count } else { hopes[0] }
  }

  expect playbook(bill, [one, other]).ways() == hopes[0] * roll_count
  expect playbook(bill + [:twice_in_a_row], [one, other]).ways() == doubles
  expect playbook(bill + [:within_two_tries], [one, other]).ways() == retries
}

fn follow_advice(book: Playbook, take act: Act) -> Act {
  while book.advice(act) is some(nudge) {
    before = copy act
    act.play(nudge)
    if act == before { panic("the advice can't be followed") }
  }

  act
}

// Of all pairs of rolls, how many a player lands by doing just what the trainer says.
fn landings_by_advice(stunt: Stunt, sleeve: [Trick]) -> Int {
  offer = make_offer(stunt)
  book = Playbook(stunt, Drills(sleeve))
  var landings = 0, second_rolls_saved = Map<List<Trick>, Int>()
  for first in 0..roll_count {
    act = follow_advice(book, Act(offer, roll_at(first)))
    if not act.has_roll_to_come() {
      if act.is_true() { landings += roll_count }
      continue
    }

    kept = sleeve.filter(trick => not (act.is_true() and act.has_played(trick)))
    if not second_rolls_saved.has(kept) {
      second_rolls_saved[kept] = count_second_rolls(Playbook(stunt, Drills(kept)), act)
    }

    landings += second_rolls_saved.get(kept) else panic("it has just been counted")
  }

  landings
}

fn count_second_rolls(book: Playbook, act: Act) -> Int {
  var saved = 0
  for second in 0..roll_count {
    :roll_again(next) = act.present(roll_at(second)) else panic("there's no second roll")
    if follow_advice(book, next).is_true() { saved += 1 }
  }

  saved
}

test "a player who follows the advice lands just as often as the chance with cards says" {
  set_time_limit(120s)
  var rng = random.new(each(0..8))
  count = each(List<Scrap>(), [:twice_in_a_row], [:within_two_tries])
  stunt = compose([deck.draw_boast(edit rng, []), red_beats_blue] + count)
  sleeve = rng.sample(Trick.all, 3)
  expect landings_by_advice(stunt, sleeve) == Playbook(stunt, Drills(sleeve)).ways()
}

test "drills that are adapted to another sleeve are the same as fresh ones" {
  sleeve: List<Trick> = [:hop, :copycat, :seesaw, :duck]
  expect Drills([:duck, :trapeze, :hop, :copycat]).adapted_to(sleeve) == Drills(sleeve)
}

test "with four cards too, the advice lands just as often as the chance with cards says" {
  set_time_limit(120s)
  count = each(List<Scrap>(), [:twice_in_a_row], [:within_two_tries])
  stunt = compose([four_alike, red_beats_blue] + count)
  sleeve: List<Trick> = [:seesaw, :hop, :play_dead, :somersault]
  expect landings_by_advice(stunt, sleeve) == Playbook(stunt, Drills(sleeve)).ways()
}
