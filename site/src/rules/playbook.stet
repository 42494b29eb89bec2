// What the trainer knows and the ringmaster doesn't: which rolls the training cards can save.
import ./act { Act }
import ./dice { RollNumber, roll_at, roll_count }
import ./stunt { Stunt }
import ./training { Nudge, Trick }

// Where a sleeve's cards can take each roll. It's slow to work out and doesn't depend on the stunt,
// so it's kept while the player tries one stunt after another.
pub type Drills { cards: List<Trick>, outcomes: List<List<List<RollNumber>>> }

pub fn Drills.new(cards: [Trick]) -> Drills { Drills { cards, outcomes: cards.map(outcomes_of) } }

// The drills for another sleeve. Only the cards that this one lacks have to be worked out.
pub fn Drills.adapted_to(self, cards: [Trick]) -> Drills {
  outcomes =
    cards.map(card => if @cards.find(card) is some(at) { @outcomes[at] } else { outcomes_of(card) })
  Drills { cards, outcomes }
}

fn outcomes_of(card: Trick) -> List<List<RollNumber>> {
  nudges = card.nudges()
  List.filled_by(roll_count, number => {
    roll = roll_at(number)
    nudges.filter_map(nudge => nudge.applied_to(roll).map(nudged => nudged.number()))
  })
}

// A set of the sleeve's cards, with a bit for each one.
type CardSet = Int

fn has_card(set: CardSet, card: Int) -> Bool { set & (1 << card) != 0 }

fn without(set: CardSet, card: Int) -> CardSet { set & ~(1 << card) }

// `saves[set][number]` says whether some of that set's cards can make the stunt true of that roll,
// and `hits[set]` is how many such rolls there are.
pub type Playbook { stunt: Stunt, cards: List<Trick>, saves: List<List<Bool>>, hits: List<Int> }

// A set saves a roll if one of its cards leads to a roll that the others save. So each set is
// worked out from the smaller ones, which come before it.
pub fn Playbook.new(stunt: Stunt, drills: Drills) -> Playbook {
  var saves: List<List<Bool>> = [
    List.filled_by(roll_count, number => stunt.is_true_of(roll_at(number))),
  ]
  for set in 1..(1 << drills.cards.size) {
    var saved = List.filled(roll_count, false)
    for card, outcomes in drills.outcomes {
      if not has_card(set, card) { continue }
      others = saves[without(set, card)]
      for number in 0..roll_count {
        saved[number] =
          saved[number] or others[number] or outcomes[number].any(next => others[next])
      }
    }

    saves.push(saved)
  }

  hits = saves.map(saved => saved.count(is_saved => is_saved))
  Playbook { stunt, cards: drills.cards, saves, hits }
}

fn Playbook.whole_sleeve(self) -> CardSet { @saves.size - 1 }

pub type Prospect = honest | savable | lost

// What can be made of a roll, without the cards that have been played.
pub fn Playbook.prospect(self, number: RollNumber, played: [Trick]) -> Prospect {
  if @saves[0][number] {
    :honest
  } else if @saves[@cards_except(played)][number] {
    :savable
  } else {
    :lost
  }
}

pub fn Playbook.savable_count(self) -> Int { @hits[@whole_sleeve()] - @hits[0] }

// Of all pairs of rolls, how many land the stunt if the cards are played as well as they can be.
pub fn Playbook.ways(self) -> Int {
  best = @hits[@whole_sleeve()]
  match @stunt.tries {
    :once => best * roll_count
    :within_two_tries => best * roll_count + (roll_count - best) * best
    :twice_in_a_row => List.filled_by(roll_count, first => @best_second_roll(first)).sum()
  }
}

// The first roll is saved with whichever cards leave the most hope for the second.
fn Playbook.best_second_roll(self, first: RollNumber) -> Int {
  var best = 0
  for set, saved in @saves {
    if saved[first] { best = max(best, @hits[@whole_sleeve() - set]) }
  }

  best
}

// The first nudge of the best way to make the stunt true, with the cards that haven't been played.
// That's the shortest way, of those that leave the most hope if the stunt has to be done again.
// It's none if the stunt is true already, or if there's no way.
pub fn Playbook.advice(self, act: Act) -> Nudge? {
  roll = act.roll()
  unplayed = @cards_except(act.played())
  must_repeat = @stunt.tries == :twice_in_a_row and act.earlier is none
  set = try List
    .filled_by(@saves.size, set => set)
    .filter(set => set & ~unplayed == 0 and @saves[set][roll.number()])
    .min_by(set => (if must_repeat { -@hits[unplayed - set] } else { 0 }, set.count_ones()))
  for card, trick in @cards {
    if not has_card(set, card) { continue }
    for nudge in trick.nudges() {
      nudged = nudge.applied_to(roll) else continue
      if @saves[without(set, card)][nudged.number()] { return nudge }
    }
  }

  none
}

fn Playbook.cards_except(self, played: [Trick]) -> CardSet {
  var set = @whole_sleeve()
  for card, trick in @cards {
    if played.has(trick) { set = without(set, card) }
  }

  set
}
