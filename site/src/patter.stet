// What the ringmaster says, and the face that he says it with.
import ./rules/act { Act, Show }
import ./rules/figures { crowns }
import ./rules/odds { Offer, pair_count }
import ./rules/quote { Quote }

pub type Mood = genial | scornful | astonished
pub data Remark { words: Text, mood: Mood = :genial }

pub fn on_quote(quote: Quote) -> Remark {
  match quote {
    :garbled(:no_boast) => Remark {
      words: "Roll up! Boast what you like. The harder it is, the more I pay.",
    }
    :garbled(_) => Remark { words: "That, my friend, is not a sentence.", mood: :scornful }
    :impossible(_) => Remark {
      words: "I have counted all 7,776 rolls, and not one will do that. Refused!",
      mood: :scornful,
    }
    :offered(offer) => on_offer(offer)
  }
}

fn on_offer(offer: Offer) -> Remark {
  prize = crowns(offer.prize())
  match pair_count / offer.ways {
    0..=1 => Remark { words: "My grandmother’s fleas could do that. {prize}.", mood: :scornful }
    2..=7 => Remark { words: "A modest little turn. I’ll give you {prize}." }
    8..=39 => Remark { words: "Now that will sell tickets! {prize} if they land it." }
    40..=299 => Remark { words: "Daring! Reckless, even! {prize} says they can’t." }
    300..=2999 => Remark {
      words: "It hasn’t been done in my lifetime. {prize}!",
      mood: :astonished,
    }
    else => Remark { words: "Madness! Glorious madness! {prize}, and my hat!", mood: :astonished }
  }
}

pub fn on_throw() -> Remark { Remark { words: "Silence, please! Allez… hop!" } }

pub fn on_act(act: Act) -> Remark {
  match (act.is_true(), not act.nudges.is_empty()) {
    (true, true) => Remark {
      words: "I could have sworn… but there it is, plain as day.",
      mood: :astonished,
    }
    (true, false) => Remark { words: "Well, well. Just as you announced." }
    (false, true) => Remark { words: "Did one of those fleas just move?", mood: :scornful }
    (false, false) => Remark { words: "Oh dear. Excuse me while I polish my monocle…" }
  }
}

pub fn on_show(show: Show) -> Remark {
  if not show.is_landed() {
    return Remark { words: "A flop! The arithmetic never lies, my friend.", mood: :scornful }
  }

  if show.winnings() < 100 {
    return Remark { words: "Nicely done. Here are your {crowns(show.winnings())}." }
  }

  Remark { words: "Bravo! {crowns(show.winnings())}! I must check my sums…", mood: :astonished }
}
