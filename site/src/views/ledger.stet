// The ringmaster's count of every roll, and beside it the odds that he doesn't know.
import ../game
import ../roll_map
import ../rules/dice { roll_count }
import ../rules/figures { one_in }
import ../rules/odds { count_true_rolls }
import ../rules/playbook { Playbook, Prospect }
import ../rules/stunt { Stunt, Tries }

pub view Ledger() {
  <section class="ledger" aria-label="The ringmaster’s count">
    <h2 class="caption">"Every possible roll"</h2>
    <RollMap/>
    if game.stunt is some(stunt) and game.playbook is some(playbook) {
      <Tally stunt={stunt} playbook={playbook}/>
    } else {
      <p class="legend">
        "Five dice can land in 7,776 ways, and each has a dot here. Make a boast, and the rolls that bear it out light up."
      </p>
    }
  </section>
}

view RollMap() {
  live panels = roll_map.outline(_ => true)
  live honest = cells(:honest)
  live savable = if game.finished_show is none { cells(:savable) } else { "" }

  <svg
    viewBox="0 0 {roll_map.width} {roll_map.height}"
    role="img"
    aria-label="A dot for each roll, lit if it makes the boast true"
  >
    <defs>
      <pattern id="dots" width="1" height="1" patternUnits="userSpaceOnUse">
        <path class="grid" d="M0 0h1v.2H.2V1H0z"/>
      </pattern>
    </defs>
    <path class="unlit" d={@panels}/>
    <path class="savable" d={@savable}/>
    <path class="honest" d={@honest}/>
    <rect width={roll_map.width} height={roll_map.height} fill="url(#dots)"/>
    if game.season.phase is not :composing {
      cell = roll_map.cell_of(game.fleas.number())
      <g class="marker" transform="translate({cell.x} {cell.y})">
        <circle class="halo" cx="0.6" cy="0.6" r="2.6"/>
        <circle cx="0.6" cy="0.6" r="2.6"/>
      </g>
    }
  </svg>
}

fn cells(prospect: Prospect) -> Text {
  playbook = game.playbook else return ""
  played = game.act?.played() else []
  roll_map.outline(number => playbook.prospect(number, played) == prospect)
}

view Tally(stunt: Stunt, playbook: Playbook) {
  <div class="tally honest">
    <p class="figure">
      <span>"He counts"</span>
      <b>
        if game.current_quote is :offered(offer) { {one_in(offer.ways)} } else { "impossible" }
      </b>
    </p>
    <p class="rolls">
      "{count_true_rolls(stunt).with_commas()} of {roll_count.with_commas()} rolls{tries_note(stunt.tries)}"
    </p>
  </div>
  if game.current_quote is :offered(_) and game.season.phase is :composing {
    <div class="tally savable">
      <p class="figure"><span>"With your cards"</span><b>{one_in(playbook.ways())}</b></p>
      <p class="rolls">"{playbook.savable_count().with_commas()} more rolls can be nudged there"</p>
    </div>
  }
  if game.season.phase is not :composing {
    <p class="legend">
      "The circle marks the roll that’s on the drums."
      if game.act is not none { " Your cards can nudge any green dot to a gold one." }
    </p>
  }
}

table tries_note(tries: Tries) -> Str {
  :once             => ""
  :twice_in_a_row   => ", needed twice"
  :within_two_tries => ", with two tries"
}
