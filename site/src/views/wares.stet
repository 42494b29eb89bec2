// The shelves of the pedlar's cart.
import icons { Icon }
import ../game
import ../rules/figures { chance_with_cards, crowns }
import ../rules/pedlar { Ware, price }
import ../rules/training { Trick }
import ../rules/wording { fine_print, scrap_words }
import ../sales_patter
import ../shopping
import ./trick_card { Emblem }
import ./words { Words }

pub view Wares() {
  <ul class="wares" aria-label="Her wares">
    for place, ware in game.season.wares() key place {
      match ware {
        :card(card) => <Stall place={place} ware={ware} name={card.title} kind="trick">
          <b><Emblem trick={card}/>{card.title}</b>
          <small>{card.effect}</small>
          if game.season.refusal(ware) is none | some(:short(_)) { <Prospect card={card}/> }
        </Stall>
        :boast(boast) => <Stall
          place={place}
          ware={ware}
          name={scrap_words(:boast(boast))}
          kind="boast"
        >
          <span class="phrase"><Words text={scrap_words(:boast(boast))}/></span>
          <small>{fine_print(:boast(boast)) else "in place of one of your boasts"}</small>
        </Stall>
        :second_swap => <Stall place={place} ware={ware} name="a second swap" kind="sundry">
          <b><Icon name={icons.shuffle}/>"A second swap"</b>
          <small>"Swaps your unused scraps at once."</small>
        </Stall>
        :pocket => <Stall place={place} ware={ware} name="a fourth pocket" kind="sundry">
          <b><Icon name={icons.shirt}/>"A fourth pocket"</b>
          <small>"Room for four cards, all season."</small>
        </Stall>
      }
    }
  </ul>
}

// A button that she'd refuse can still be reached and pressed, so that she can say why.
view Stall(place: Int, ware: Ware, name: Str, kind: Literal, children: view()) {
  live refusal = game.season.refusal(ware)
  live cost = price(ware, game.season.town())

  <li class="ware {kind}-ware">
    <div id="about-{place}" class="about">
      children()
      if @refusal is some(refusal) { <p class="refusal">{sales_patter.on_refusal(refusal)}</p> }
    </div>
    // The first half of a double click may only have brought a stale tab up to date.
    <button
      id="ware-{place}"
      class="plain buy"
      aria-label="Buy {name} for {crowns(@cost)}"
      aria-describedby="about-{place}"
      aria-disabled={@refusal is not none}
      on.click={if event.click_count <= 1 { shopping.ask_for(ware) }}
    >
      if @refusal is some(:sold) { "Sold" } else { "Buy for {@cost.with_commas()}" }
    </button>
  </li>
}

view Prospect(card: Trick) {
  if game.season.is_sleeve_full() {
    <p class="prospect">"You’d give up a card for it."</p>
    // Buy leads to the chances only if she'll sell the card, and there's an offer to have them for.
    if game.season.refusal(:card(card)) is none and game.current_quote is :offered(_) {
      <small class="assurance">"Buy shows the chances before you pay."</small>
    }
  } else if game.ways_with(card, none) is some(ways) {
    <p class="prospect">{chance_with_cards(ways)}</p>
  }
}
