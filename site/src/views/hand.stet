import icons { Icon }
import ../game
import ../rules/scraps { Scrap }
import ../rules/wording { fine_print, scrap_words }
import ./cart { CartButton }
import ./words { Words }

pub view Hand() {
  <section aria-label="Your scraps">
    <div class="heading-row">
      <h2 class="caption">"Your scraps"</h2>
      <FreeSwapButton/>
      <CartButton/>
    </div>
    <div class="scraps">
      for place, scrap in game.season.hand.scraps key place {
        <HeldScrap key={scrap_words(scrap)} scrap={scrap}/>
      }
    </div>
  </section>
}

view FreeSwapButton() {
  live has_free_swap = game.season.has_free_swap
  live is_all_on_bill = game.season.hand.is_all_on_bill()

  <button
    class="quiet"
    disabled={not @has_free_swap or @is_all_on_bill}
    on.click={game.use_free_swap()}
  >
    <Icon name={icons.shuffle}/>{free_swap_label(@has_free_swap, @is_all_on_bill)}
  </button>
}

table free_swap_label(has_free_swap: Bool, is_all_on_bill: Bool) -> Str {
  true  | false => "Swap unused scraps"
  true  | true  => "Nothing to swap"
  false | _     => "Free swap used"
}

view HeldScrap(scrap: Scrap) {
  <button
    class="plain scrap"
    class.twist={scrap is not :boast(_)}
    aria-label={scrap_words(scrap)}
    aria-description={fine_print(scrap)}
    aria-pressed={game.season.hand.bill.has(scrap)}
    on.click={game.toggle(scrap)}
  >
    <span class="phrase"><Words text={scrap_words(scrap)}/></span>
    if fine_print(scrap) is some(note) { <small>{note}</small> }
    if game.season.hand.bill.has(scrap) { <span class="seal"><Icon name={icons.check}/></span> }
  </button>
}
