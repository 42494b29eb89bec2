// How odds and money are written.
import ./odds { pair_count }

// Such as "1 in 6", "1 in 2.4" or "1 in 1,296". The odds are rounded down, as the prize is, so that
// they never promise more than he pays. The longer they are, the fewer decimals they have.
pub fn one_in(ways: Int) -> Text {
  require 0 < ways <= pair_count

  if ways == pair_count { return "a certainty" }
  hundredths = 100 * pair_count / ways
  if hundredths < 105 { return "almost certain" }
  if hundredths < 110 { return "1 in 1.0{hundredths % 10}" }
  tenths = hundredths / 10
  if tenths < 1000 and tenths % 10 != 0 { return "1 in {tenths / 10}.{tenths % 10}" }
  "1 in {(tenths / 10).with_commas()}"
}

pub fn chance_with_cards(ways: Int) -> Text { "{percent(ways)} with your cards" }

// Only a sure thing is 100%, and only an impossible one is 0%.
fn percent(ways: Int) -> Text {
  match rounded(100 * ways, pair_count) {
    0 if ways > 0 => "under 1%"
    100 if ways < pair_count => "over 99%"
    whole => "{whole}%"
  }
}

fn rounded(amount: Int, divisor: Int) -> Int { (2 * amount + divisor) / (2 * divisor) }

pub fn crowns(amount: Int) -> Text {
  "{amount.with_commas()} {if amount == 1 { "crown" } else { "crowns" }}"
}
