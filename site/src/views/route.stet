// The season's towns, with how each show went and how much of each rent has been won.
import ../game
import ../rules/act { Show }
import ../rules/tour { Town, shows_per_town, takings }

pub view Route() {
  <ol aria-label="The tour">
    for town in Town.all { <Stop town={town}/> }
  </ol>
}

view Stop(town: Town) {
  live shows = town.shows(game.season.shows).map(show => show)
  live won = takings(@shows)

  <li
    class="stop"
    class.paid={@won >= town.rent}
    aria-current={if town == game.season.town() { "step" } else { none }}
  >
    <span class="town">{town.title}</span>
    <span class="lamps">
      for at in 0..shows_per_town {
        lamp = lamp_for(@shows.get(at))
        <span class="lamp {lamp.name}" role="img" aria-label="Show {at + 1}: {lamp.name}"></span>
      }
    </span>
    <span class="rent">
      if Int(town) > Int(game.season.town()) {
        "Rent {town.rent.with_commas()}"
      } else if @won >= town.rent {
        "Paid, won {@won.with_commas()}"
      } else {
        "Won {@won.with_commas()} of {town.rent.with_commas()}"
      }
    </span>
    <span class="progress" style.width="{min(100, 100 * @won / town.rent)}%"></span>
  </li>
}

type Lamp = unplayed | landed | flopped

fn lamp_for(played: Show?) -> Lamp {
  show = played else return :unplayed
  if show.is_landed() { :landed } else { :flopped }
}
