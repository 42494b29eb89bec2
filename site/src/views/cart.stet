// The pedlar's cart, and the button that opens it.
import icons { Icon }
import widgets/dialog
import ../game
import ../rules/figures { chance_with_cards, crowns }
import ../rules/wording { sentence }
import ../shopping
import ./make_way { MakeWay }
import ./pedlar { Pedlar }
import ./purse { Purse }
import ./wares { Wares }
import ./words { Words }

// This is drawn only while a stunt is being composed, so the cart shuts when one is announced, in
// this tab or another.
pub view CartButton() {
  var is_open = false

  fn open() {
    shopping.begin()
    @is_open = true
  }

  <button class="quiet opener" on.click={open()}><Icon name={icons.store}/>"Pedlar"</button>
  if @is_open { <Cart on.close={@is_open = false}/> }
}

view Cart(on.close) {
  <dialog.Dialog
    class="cart sheet-of-paper"
    aria-label="The pedlar’s cart"
    on.close={if shopping.wanted is none { on.close() } else { shopping.cancel() }}
  >
    <div class="counter">
      <div class="portrait"><Pedlar/></div>
      <div class="heading-row">
        <Purse/>
        <button class="quiet" autofocus on.click={on.close()}><Icon name={icons.x}/>"Close"</button>
      </div>
      <p class="patter speech-bubble" role="status">{shopping.speech}</p>
    </div>
    <CurrentOffer/>
    if shopping.wanted is some(ware) { <MakeWay ware={ware}/> } else { <Wares/> }
  </dialog.Dialog>
}

view CurrentOffer() {
  <p class="current-offer">
    if game.current_quote is :offered(offer)
        and game.shown_stunt is some(stunt)
        and game.playbook is some(playbook) {
      <b><Words text={sentence(stunt)}/></b>
      " {crowns(offer.prize())}, {chance_with_cards(playbook.ways())}."
    } else {
      "Get an offer first, and she’ll show what each card would do for it."
    }
  </p>
}
