// A visit to the pedlar's cart. A purchase takes one click, or two if something has to make way.
import ./game
import ./rules/pedlar { Purchase, Ware }
import ./rules/season { Season }
import ./sales_patter

var chosen: Ware? = none
var remark: Text = sales_patter.greeting
var last_seen: Season? = none

// A choice lapses as soon as the season moves on in another tab, and so does what she last said.
live is_current = @last_seen == game.season

// The ware that's waiting for something to make way for it.
pub live wanted: Ware? = if @is_current { @chosen } else { none }
pub live speech: Text = if @is_current { @remark } else { sales_patter.greeting }

pub fn begin() { say(sales_patter.greeting) }

fn say(words: Str) {
  @chosen = none
  @remark = words
  @last_seen = game.season
}

pub fn ask_for(ware: Ware) {
  if game.season.refusal(ware) is some(refusal) { return say(sales_patter.on_refusal(refusal)) }
  match ware {
    :card(card) if not game.season.is_sleeve_full() => pay(:card(card, none))
    :second_swap => pay(:second_swap)
    :pocket => pay(:pocket)
    :card(_) | :boast(_) => {
      say(sales_patter.on_choice)
      @chosen = ware
      Window.focus("make-way")
    }
  }
}

pub fn pay(purchase: Purchase) {
  is_paid = game.buy(purchase)
  say(if is_paid { sales_patter.on_sale(purchase) } else { sales_patter.on_missed_save })
  go_back_to(purchase.ware())
}

pub fn cancel() {
  ware = @wanted else return
  say(sales_patter.on_cancel)
  go_back_to(ware)
}

fn go_back_to(ware: Ware) {
  if game.season.phase is not :composing { return }
  if game.season.wares().find(ware) is some(place) { Window.focus("ware-{place}") }
}
