import random
import ./dice { roll_at, roll_count }
import ./heckler { heckler_agrees }
import ./odds { count_true_rolls }
import ./scraps { compose }
import ./wording { scrap_words, sentence }

fn every_boast() -> List<Boast> { families().flat_map(family => family) }

test "every boast in the deck can be announced by itself, and can fail" {
  for boast in every_boast() {
    expect 0 < count_true_rolls(compose([:boast(boast)])) < roll_count
  }
}

test "every boast in the deck, and its denial, means what it says on every roll" {
  set_time_limit(120s)
  for boast in every_boast() {
    for stunt in [compose([:boast(boast)]), compose([:deny, :boast(boast)])] {
      said = sentence(stunt)
      for number in 0..roll_count {
        pips = roll_at(number).faces.map(face => Int(face))
        expect stunt.is_true_of(roll_at(number)) == heckler_agrees(said, pips, pips)
      }
    }
  }
}

test "each scrap is printed with the words that it puts in the sentence" {
  for boast in every_boast() {
    said = sentence(compose([:boast(boast)]))
    expect said.equals_no_case_ascii("{scrap_words(:boast(boast))}!")
  }
}

test "every boast gets dealt, and each family and each twist about as often as another" {
  var rng = random.new(1), dealt = Map<Scrap, Int>()
  for _ in 0..4000 {
    dealt.get_or_insert(draw_boast(edit rng, []), 0) += 1
    dealt.get_or_insert(draw_twist(edit rng, []), 0) += 1
  }

  expect every_boast().all(boast => dealt.has(:boast(boast)))

  // These should be 400 and 1,000, with standard deviations of 19 and 27.
  for family in families() {
    expect 330 < family.sum(boast => dealt.get(:boast(boast)) else 0) < 470
  }

  for twist in [Scrap.deny, :or_else, :twice_in_a_row, :within_two_tries] {
    expect 900 < (dealt.get(twist) else 0) < 1100
  }
}
