import browser
import icons { Icon }
import widgets/dialog
import ../game
import ../starting_over { ask_to_start_over }
import ./poster { Poster }

var is_open = false

pub fn open_poster() { @is_open = true }

pub view PosterDialog() {
  if @is_open {
    <dialog.Dialog class="poster-dialog" aria-label="Your poster" on.close={@is_open = false}>
      <div class="row actions">
        <button class="quiet" on.click={save()}>
          <Icon name={icons.download}/>"Save as a picture"
        </button>
        <button class="quiet" on.click={await abandon_season()}>"New season"</button>
        <button class="quiet end" autofocus on.click={@is_open = false}>
          <Icon name={icons.x}/>"Close"
        </button>
      </div>
      <Poster shows={game.season.shows}/>
    </dialog.Dialog>
  }
}

fn save() {
  poster = document.query_selector("#poster") else return
  Files.download(File([XMLSerializer().serialize_to_string(poster)], "flea-circus-poster.svg"))
}

fn abandon_season() {
  if await ask_to_start_over() { @is_open = false }
}
