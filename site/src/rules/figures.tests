import ./odds { make_offer }
import ./scraps { compose }

test "odds are rounded down to a tenth while that matters" {
  expect one_in(pair_count / 6) == "1 in 6"
  expect one_in(3240 * 7776) == "1 in 2.4"
  expect one_in(156 * 7776) == "1 in 49.8"
  expect one_in(21 * 7776) == "1 in 370"
  expect one_in(5 * 7776) == "1 in 1,555"
  expect one_in(1) == "1 in 60,466,176"
}

test "only a sure thing is called a certainty" {
  expect one_in(pair_count) == "a certainty"
  expect one_in(pair_count - 1) == "almost certain"
}

test "crowns are counted" {
  expect [0, 1, 1200].map(crowns) == ["0 crowns", "1 crown", "1,200 crowns"]
}

test "a chance is never rounded to nothing, or to a sure thing" {
  expect [1, pair_count / 6, pair_count - 1, pair_count].map(percent)
    == ["under 1%", "17%", "over 99%", "100%"]
}

test "a stunt that pays 99 isn't called 1 in 10" {
  offer = make_offer(compose([:boast(:all_at_least(3)), :boast(:someone_shows(4))]))
  expect offer.prize() == 99 and one_in(offer.ways) == "1 in 9.9"
}

// Reads "1 in 2.4" as 240.
fn hundredths_in(odds: Str) -> Int? {
  (whole, fraction) = (try odds.strip_prefix("1 in ")).replace(",", "").cut('.')
  "{whole}{(fraction else "").pad_end(2, fill: '0')}".to_int()
}

test "for every price that can be offered, ten times the printed odds is the prize" {
  for hits in 1..=7776 {
    for ways in [hits * 7776, hits * hits, 7776 * 7776 - (7776 - hits) * (7776 - hits)] {
      prize = 10 * 7776 * 7776 / ways
      match hundredths_in(one_in(ways)) {
        // Only what fails less than one time in twenty goes without a figure.
        none => expect 20 * ways > 19 * 7776 * 7776
        some(odds) if prize < 1000 => expect odds > 100 and odds / 10 == prize
        // Long odds have no tenths, so they leave out the prize's last digit.
        some(odds) => expect odds / 10 == prize - prize % 10
      }
    }
  }
}
