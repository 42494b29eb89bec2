import ./dice { roll_at, roll_count }
import ./heckler { heckler_agrees }
import ./odds { count_true_rolls }
import ./scraps { compose }
import ./wording { sentence }

fn every_boast() -> List<Boast> { families().flat_map(family => family) }

test "every boast in the deck can be announced by itself, and can fail" {
  for boast in every_boast() {
    expect 0 < count_true_rolls(compose([:boast(boast)])) < roll_count
  }
}

test "every boast in the deck, and its denial, means what it says on every roll" {
  set_time_limit(120s)
  for boast in every_boast() {
    for stunt in [compose([:boast(boast)]), compose([:deny, :boast(boast)])] {
      said = sentence(stunt)
      for number in 0..roll_count {
        pips = roll_at(number).faces.map(face => Int(face))
        expect stunt.is_true_of(roll_at(number)) == heckler_agrees(said, pips, pips)
      }
    }
  }
}
