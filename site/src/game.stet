// The season that's being played, and the moves that the views can make in it.
import storage
import ./rules/quote { Quote, quote }
import ./rules/scraps { Scrap }
import ./rules/season { Season }

const seed_count = 1 << 40

var first_season = Season(Random.below(seed_count))
live saved = storage.slot("season", @first_season)

pub live season = @saved.value

live bill = @season.hand.bill

// Once a stunt is announced, what's shown comes from the offer that will be judged.
pub live current_quote: Quote = match @season.phase {
  :composing => quote(@bill)
  :performing(act) => :offered(act.offer)
  :curtain_call => :offered(@season.shows[@season.show_number()].offer)
}

pub fn toggle(scrap: Scrap) { @saved.change(it => it.toggle(scrap)) }

pub fn move(scrap: Scrap, before: Scrap?) { @saved.change(it => it.move(scrap, before)) }

pub fn clear_bill() { @saved.change(it => it.clear_bill()) }

pub fn redraw() { @saved.change(it => it.redraw()) }
