// What the ringmaster makes of a bill.
import ./odds { Offer, landings, make_offer }
import ./padding { without_padding }
import ./scraps { Gibberish, Scrap, compose }
import ./stunt { Stunt }

pub type Quote = garbled(Gibberish) | impossible(Stunt) | offered(Offer)

pub fn quote(bill: [Scrap]) -> Quote {
  // A bill that makes a sentence is always either priced or found impossible.
  claim if compose(bill) returns composed { result.stunt() == composed }
  claim match result {
    :garbled(_) => true
    :impossible(stunt) => stunt == compose(bill) and landings(stunt) == 0
    :offered(offer) => offer.stunt == compose(bill) and landings(offer.stunt) > 0
  }

  stunt = compose(bill) catch reason { return :garbled(reason) }
  :offered(make_offer(stunt) catch _ { return :impossible(stunt) })
}

pub fn Quote.stunt(self) -> Stunt? {
  match self {
    :garbled(_) => none
    :impossible(stunt) => stunt
    :offered(offer) => offer.stunt
  }
}

// The stunt as the player reads it.
pub fn Quote.shown_stunt(self) -> Stunt? {
  claim match self {
    :garbled(_) => result is none
    :impossible(stunt) => result == stunt
    :offered(offer) => result == without_padding(offer)
  }

  if self is :offered(offer) { without_padding(offer) } else { @stunt() }
}
