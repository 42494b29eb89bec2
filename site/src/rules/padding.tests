import random
import ./hand { Hand }
import ./heckler { heckler_count }
import ./odds { make_offer }
import ./scraps { Scrap, compose }
import ./staging {
  all_odd, different, four_alike, red_beats_blue, red_matches_blue, red_odd, red_six,
}
import ./wording { clause_words, sentence }

const blue_six = Scrap.boast(:shows(:blue, 6))

// The sentence that's shown, and the prize.
fn billed(scraps: [Scrap]) -> (Text, Int) {
  offer = make_offer(compose(scraps))
  (sentence(without_padding(offer)), offer.prize())
}

test "padding is left out, and the other parts keep their order" {
  expect billed([all_odd, :deny, red_six]) == ("All five are odd!", 320)
  expect billed([:deny, red_six]) == ("Red does not show a 6!", 12)
  expect billed([red_six, different]) == ("Red shows a 6, and all five are different!", 648)
  expect billed([different, red_beats_blue, red_six])
    == ("All five are different, and Red shows a 6!", 648)
  expect billed([:boast(:run(3)), :boast(:run(5)), different]) == ("There is a run of five!", 324)
}

test "parts are judged from the last to the first, against those still left" {
  expect billed([red_six, blue_six, red_matches_blue])
    == ("Red shows a 6, and Blue shows a 6!", 360)
  expect billed([red_matches_blue, red_six, blue_six])
    == ("Red matches Blue, and Red shows a 6!", 360)
}

test "a count of tries stays" {
  red_beats_all = Scrap.boast(:beats_all(:red))
  expect billed([red_beats_blue, red_beats_all, :twice_in_a_row])
    == ("Twice in a row: Red beats all the others!", 630)
  expect billed([all_odd, :deny, :within_two_tries, red_six])
    == ("Within two tries: all five are odd!", 162)
}

test "an either goes or stays whole" {
  expect billed([all_odd, red_odd, :or_else, red_beats_blue]) == ("All five are odd!", 320)
  expect billed([all_odd, :or_else, red_odd])
    == ("Either all five are odd or Red is odd (or both)!", 20)
}

test "a sure thing is padding, unless it's all that's left" {
  sure_thing = [different, :or_else, :boast(:alike(2))]
  said = "Either all five are different or at least two are alike (or both)!"
  expect billed(sure_thing) == (said, 10)
  expect billed(sure_thing + [red_six, :or_else, :deny, red_six]) == (said, 10)
  expect billed(sure_thing + [red_six]) == ("Red shows a 6!", 60)
}

test "a part that can flop the stunt stays, though the prize is the same without it" {
  expect billed([red_beats_blue]) == ("Red beats Blue!", 24)
  expect billed([red_beats_blue, :deny, four_alike])
    == ("Red beats Blue, and no four are alike!", 24)
}

fn heard_count(parts: [Text]) -> Int { heckler_count(parts.join(", and ")) }

// A plain model, which hears only the English, and strikes out a part if the odds stay the same.
fn struck_out(parts: [Text]) -> List<Text> {
  hits = heard_count(parts)
  var unjudged: List<Text> = parts, kept = List<Text>()
  while unjudged.pop() is some(part) {
    rest = unjudged + kept
    if rest.is_empty() or heard_count(rest) != hits { kept.insert(0, part) }
  }

  kept
}

test "a heckler would leave out the same parts of dealt bills" {
  set_time_limit(120s)
  var rng = random.new(1), padded = 0, unpadded = 0
  while padded + unpadded < 60 {
    scraps = Hand.deal(edit rng).scraps
    bill = rng.sample(scraps, 3 + rng.below(6))
    offer = make_offer(compose(bill)) catch _ { continue }
    shown = without_padding(offer)
    expect shown.clauses.map(clause_words) == struck_out(offer.stunt.clauses.map(clause_words))
    expect make_offer(shown).prize() == offer.prize()
    if shown == offer.stunt { unpadded += 1 } else { padded += 1 }
  }

  expect padded >= 10 and unpadded >= 10
}
