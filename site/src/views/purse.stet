import icons { Icon }
import ../game
import ../rules/figures { crowns }

pub view Purse() {
  <p class="purse"><Icon name={icons.coins}/><span>"Purse: "<b>{crowns(game.purse)}</b></span></p>
}
