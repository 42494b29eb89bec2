import ../aiming
import ../game
import ../rules/dice { Flea }
import ./confetti { Confetti }
import ./flea { FleaFigure, Pose }
import ./purse { Purse }
import ./ringmaster { Ringmaster }
import ./scenery { Scenery }

live pose: Pose = if game.is_airborne {
  :leaping
} else if game.finished_show is some(show) {
  if show.is_landed() { :cheering } else { :slumped }
} else {
  :waiting
}

pub view Stage() {
  <section id="stage" class="stage" aria-label="The ring">
    <Scenery/>
    <Ringmaster/>
    <Purse/>
    <div class="troupe">
      for flea in Flea.all { <Performer flea={flea}/> }
    </div>
    if game.finished_show is some(show) and show.is_landed() { <Confetti prize={show.winnings()}/> }
  </section>
}

view Performer(flea: Flea) {
  live face = game.fleas.face(flea)

  <button
    id="flea-{flea.name}"
    class="plain performer"
    class.lead={aiming.aim?.lead == flea}
    aria-label="{flea.title}, {@face}"
    disabled={not aiming.can_pick(flea)}
    on.click={aiming.pick(flea)}
  >
    if aiming.preview(flea) is some(next) { <span class="preview">"{@face} → {next}"</span> }
    <FleaFigure flea={flea} face={@face} pose={@pose}/>
  </button>
}
