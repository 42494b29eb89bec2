// The secret training cards.
import icons { Icon }
import ../aiming
import ../game
import ../rules/training { Trick }
import ./trick_card { TrickCard }
import ./whisper { Whisper }

pub view Sleeve() {
  <section
    id="sleeve"
    aria-label="Up your sleeve"
    tabindex="-1"
    class.in-play={game.act is not none}
  >
    <div class="heading-row">
      <h2 class="caption">"Up your sleeve: {game.season.sleeve.size} of {game.season.room()}"</h2>
      if game.act is some(act) {
        <button class="quiet" disabled={act.nudges.is_empty()} on.click={game.take_back()}>
          <Icon name={icons.undo_2}/>"Take back"
        </button>
      }
    </div>
    <div class="cards">
      for trick in game.season.sleeve { <HeldCard trick={trick}/> }
      if game.season.sleeve.is_empty() {
        <p class="bare">"Nothing but lint. You’ll learn a trick after the show."</p>
      }
    </div>
    if game.act is some(act) and not game.is_airborne { <Whisper act={act}/> }
  </section>
}

view HeldCard(trick: Trick) {
  <TrickCard
    trick={trick}
    aria-label={trick.title}
    aria-description={trick.effect}
    aria-pressed={aiming.aim?.trick == trick}
    disabled={not aiming.can_play(trick)}
    class.unusable={game.act is not none and not aiming.can_play(trick)}
    on.click={aiming.choose_card(trick)}
  />
}
