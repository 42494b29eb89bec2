import ../game
import ../rules/figures { crowns }
import ../rules/tour { Ending, takings }
import ../starting_over { ask_to_start_over }
import ./poster_dialog { open_poster }

pub view Finale(ending: Ending) {
  live shows = game.season.shows

  <section aria-label="The end of the season">
    match ending {
      :triumph => <h2>"A triumph! The Palace is on its feet."</h2>
      :run_out_of(town) => <h2>
        "Run out of {town.title}, {crowns(town.owed(@shows))} short of the rent."
      </h2>
    }
    <p class="summary">
      "You landed {@shows.count(show => show.is_landed())} of {@shows.size} stunts, and won {crowns(takings(@shows))}."
    </p>
    if game.record > 0 {
      <p class="record">
        if takings(@shows) > game.record { "That beats your record of " } else { "Your record is " }
        "{crowns(game.record)}."
      </p>
    }
    <div class="row">
      <button class="big" on.click={open_poster()}>"See your poster"</button>
      <button class="big subdued" on.click={await start_over()}>"Start a new season"</button>
    </div>
  </section>
}

fn start_over() {
  if await ask_to_start_over() { Window.focus("bill") }
}
