// Choosing what makes way for a ware. Nothing is paid until the choice is made.
import ../game
import ../rules/boasts { Boast }
import ../rules/figures { chance_with_cards, crowns }
import ../rules/pedlar { Ware, price }
import ../rules/training { Trick }
import ../rules/wording { scrap_words }
import ../shopping
import ./trick_card { TrickCard }
import ./words { Words }

pub view MakeWay(ware: Ware) {
  live cost = crowns(price(ware, game.season.town()))

  <div class="make-way">
    match ware {
      :card(card) => {
        <h3 id="make-way" tabindex="-1">"{card.title} is {@cost}. Which card will you give up?"</h3>
        <ul>
          for held in game.season.sleeve { <CardToGiveUp card={card} held={held}/> }
        </ul>
      }
      :boast(boast) => {
        <h3 id="make-way" tabindex="-1">
          "“{scrap_words(:boast(boast))}” is {@cost}. Which boast will it replace?"
        </h3>
        <ul class="boasts">
          for place, scrap in game.season.hand.scraps key place {
            if scrap is :boast(held) { <BoastToReplace boast={boast} held={held}/> }
          }
        </ul>
      }
      :second_swap | :pocket => {}
    }
    <button class="quiet" on.click={shopping.cancel()}>"Cancel"</button>
  </div>
}

view CardToGiveUp(card: Trick, held: Trick) {
  live prospect = game.ways_with(card, held).map(chance_with_cards)

  <li>
    <TrickCard
      trick={held}
      aria-label="Give up {held.title}"
      aria-description={@prospect}
      on.click={shopping.pay(:card(card, held))}
    />
    if @prospect is some(prospect) { <p class="prospect">"Give it up: {prospect}"</p> }
  </li>
}

view BoastToReplace(boast: Boast, held: Boast) {
  live words = scrap_words(:boast(held))
  live note: Str? = if game.season.hand.bill.has(:boast(held)) {
    "comes off the bill"
  } else {
    none
  }

  <li>
    <button
      class="plain old-boast"
      aria-label="Replace {@words}"
      aria-description={@note}
      on.click={shopping.pay(:boast(boast, held))}
    >
      <span><Words text={@words}/></span>
      if @note is some(note) { <small>{note}</small> }
    </button>
  </li>
}
