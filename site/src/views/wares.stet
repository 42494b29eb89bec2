// The shelves of the pedlar's cart.
import ../game
import ../rules/figures { crowns, percent }
import ../rules/pedlar { Ware, price }
import ../rules/training { Trick }
import ../sales_patter
import ../shopping
import ./trick_card { Emblem }

pub view Wares() {
  <ul class="wares" aria-label="Her wares">
    for place, ware in game.season.wares() key place {
      match ware {
        :card(card) => <Stall place={place} ware={ware} name={card.title} kind="trick">
          <b><Emblem trick={card}/>{card.title}</b>
          <small>{card.effect}</small>
          if game.season.refusal(ware) is none | some(:short(_)) { <Prospect card={card}/> }
        </Stall>
        else => {}
      }
    }
  </ul>
}

// A button that she'd refuse can still be reached and pressed, so that she can say why.
view Stall(place: Int, ware: Ware, name: Str, kind: Literal, children: view()) {
  live refusal = game.season.refusal(ware)
  live cost = price(ware, game.season.town())

  <li class="ware {kind}-ware">
    <div id="about-{place}" class="about">
      children()
      if @refusal is some(refusal) { <p class="refusal">{sales_patter.on_refusal(refusal)}</p> }
    </div>
    // The first half of a double click may only have brought a stale tab up to date.
    <button
      id="ware-{place}"
      class="plain buy"
      aria-label="Buy {name} for {crowns(@cost)}"
      aria-describedby="about-{place}"
      aria-disabled={@refusal is not none}
      on.click={if event.click_count <= 1 { shopping.ask_for(ware) }}
    >
      if @refusal is some(:sold) { "Sold" } else { "Buy for {@cost.with_commas()}" }
    </button>
  </li>
}

view Prospect(card: Trick) {
  if game.season.is_sleeve_full() {
    <p class="prospect">"You’d give up a card for it."</p>
  } else if game.ways_with(card, none) is some(ways) {
    <p class="prospect">"{percent(ways)} with your cards"</p>
  }
}
