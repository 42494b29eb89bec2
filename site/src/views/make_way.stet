// Choosing what makes way for a ware. Nothing is paid until the choice is made.
import ../game
import ../rules/figures { crowns, percent }
import ../rules/pedlar { Ware, price }
import ../rules/training { Trick }
import ../shopping
import ./trick_card { TrickCard }

pub view MakeWay(ware: Ware) {
  live cost = crowns(price(ware, game.season.town()))

  <div class="make-way">
    match ware {
      :card(card) => {
        <h3 id="make-way" tabindex="-1">"{card.title} is {@cost}. Which card will you give up?"</h3>
        <ul>
          for held in game.season.sleeve { <CardToGiveUp card={card} held={held}/> }
        </ul>
      }
      else => {}
    }
    <button class="quiet" on.click={shopping.cancel()}>"Cancel"</button>
  </div>
}

view CardToGiveUp(card: Trick, held: Trick) {
  live prospect = game.ways_with(card, held).map(ways => "{percent(ways)} with your cards")

  <li>
    <TrickCard
      trick={held}
      aria-label="Give up {held.title}"
      aria-description={@prospect}
      on.click={shopping.pay(:card(card, held))}
    />
    if @prospect is some(prospect) { <p class="prospect">"Without it: {prospect}"</p> }
  </li>
}
