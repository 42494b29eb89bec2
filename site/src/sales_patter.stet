// What the pedlar says.
import ./rules/figures { crowns }
import ./rules/pedlar { Purchase, Refusal }

pub const greeting = "Tricks and boasts, dearie! No refunds, and not a word to him."
pub const on_choice = "Something will have to make way for it. You don’t pay until you choose."
pub const on_cancel = "Looking’s free, dearie."
pub const on_missed_save = "Hold on, you’ve been busy in another tab. Have another look."

pub table on_refusal(refusal: Refusal) -> Text {
  :not_on_sale      => "That’s not for sale."
  :sold             => "Sold, and there are no more."
  :held             => "You already hold that."
  :free_swap_unused => "Use your free swap first."
  :nothing_to_swap  => "Take a scrap off the bill first."
  :short(shortfall) => "You’re {crowns(shortfall)} short."
}

pub table on_sale(purchase: Purchase) -> Text {
  :card(card, _) => "{card.title} it is. Up your sleeve with it, quick!"
  :boast(_, _)   => "A fine boast! It’s in your hand, ready for the bill."
  :second_swap   => "Out with the old! There are fresh scraps in your hand."
  :pocket        => "Stitched in, and he’ll never spot it. There’s room for four now."
}
