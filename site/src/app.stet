import icons { Icon }
import widgets/dialog
import ./aiming
import ./band
import ./game
import ./views/bill { Bill }
import ./views/finale { Finale }
import ./views/hand { Hand }
import ./views/help { Help }
import ./views/ledger { Ledger }
import ./views/lessons { Lessons }
import ./views/poster_dialog { PosterDialog, open_poster }
import ./views/route { Route }
import ./views/sleeve { Sleeve }
import ./views/stage { Stage }

// No button, on any screen, throws away a season and its poster without a yes from the player.
claim before game.start_new_season() { dialog.confirm returned true }

view Page() {
  var shows_help = false

  <div class="light tent" on.keydown.escape={aiming.cancel()}>
    if game.is_save_lost {
      <p class="lost-save" role="alert">
        "Your saved season couldn’t be read, so this is a new one."
      </p>
    }
    <header>
      <h1><small>"Announce "</small>"Your Own Stunt"</h1>
      <div class="route"><Route/></div>
      <div class="tools">
        <button class="quiet" on.click={open_poster()}>
          <Icon name={icons.scroll_text}/><span>"Poster"</span>
        </button>
        <button class="quiet" on.click={@shows_help = true}>
          <Icon name={icons.circle_question_mark}/><span>"How to play"</span>
        </button>
        <button
          class="quiet"
          aria-label="Sound"
          aria-pressed={not band.is_muted}
          on.click={band.toggle_mute()}
        >
          if band.is_muted { <Icon name={icons.volume_x}/> } else { <Icon name={icons.volume_2}/> }
        </button>
      </div>
    </header>
    <main>
      <div class="ring">
        <Stage/>
        <Bill/>
        match game.season.phase {
          :composing => <Hand/>
          :performing(_) => <Sleeve/>
          :curtain_call => <AfterTheShow/>
        }
      </div>
      <aside>
        <Ledger/>
        if game.act is none { <Sleeve/> }
      </aside>
    </main>
    if @shows_help { <Help on.close={@shows_help = false}/> }
    <PosterDialog/>
    <dialog.ConfirmDialog/>
  </div>
}

view AfterTheShow() {
  <div class="after-the-show" inert={game.is_audience_reacting}>
    if game.season.ending() is some(ending) { <Finale ending={ending}/> } else { <Lessons/> }
  </div>
}
