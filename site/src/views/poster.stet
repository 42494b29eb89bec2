// The season's poster. It's styled by attributes alone, so that it can be saved as a file.
import ../rules/act { Show }
import ../rules/dice { Flea, Roll }
import ../rules/feats { greatest_feats }
import ../rules/figures { crowns, one_in }
import ../rules/tour { Ending, takings }
import ../typesetting { Entry, line_height, set_entries }
import ./die { Die }

const red: Literal = "#a81f27"
const ink: Literal = "#2e1b16"
const cream: Literal = "#fbf0d5"
const brass: Literal = "#f0be55"

const masthead_height = 215
const footer_height = 105
const least_height = 520

pub view Poster(shows: List<Show>) {
  live entries = set_entries(greatest_feats(shows), masthead_height)
  live needed_height = (@entries.last()?.bottom() else masthead_height) + footer_height
  live height = max(least_height, @needed_height)

  <svg
    id="poster"
    viewBox="0 0 600 {@height}"
    role="group"
    aria-label="The season poster"
    font-family="Georgia, 'Liberation Serif', 'Times New Roman', serif"
    text-anchor="middle"
    fill={ink}
  >
    <rect width="600" height={@height} fill={cream}/>
    <Masthead/>
    <g transform="translate(0 {(@height - @needed_height) / 2})">
      for rank, entry in @entries key rank { <Feat entry={entry}/> }
    </g>
    if @entries.is_empty() {
      <text x="300" y="310" font-size="30" font-weight="bold" fill={red}>
        "THIS SPACE RESERVED"
      </text>
      <text x="300" y="346" font-size="21" font-style="italic">
        "for the five most improbable feats that you land"
      </text>
    }
    <g transform="translate(0 {@height - footer_height})"><Footer shows={shows}/></g>
    <rect x="9" y="9" width="582" height={@height - 18} fill="none" stroke={ink} stroke-width="4"/>
  </svg>
}

view Masthead() {
  <svg x="9" y="9" width="582" height="165" viewBox="0 0 582 165">
    <rect width="582" height="165" fill={red}/>
    for ray in 0..18 {
      <path d="M 291 190 l -30 -360 h 60 Z" transform="rotate({ray * 20} 291 190)" fill="#8d1820"/>
    }
  </svg>
  <path id="arch" d="M 30 150 Q 300 62 570 150" fill="none"/>
  <text x="300" y="46" font-size="17" letter-spacing="5" fill={cream}>"★ THE CELEBRATED ★"</text>
  <text
    font-size="62"
    font-weight="bold"
    fill={brass}
    stroke={ink}
    stroke-width="5"
    stroke-linejoin="round"
    paint-order="stroke"
  >
    <textPath href="#arch" startOffset="50%">"FLEA CIRCUS"</textPath>
  </text>
  <g transform="translate(300 142) scale(0.5)"><Dice roll={Roll { faces: [1, 2, 3, 4, 5] }}/></g>
  <rect x="9" y="172" width="582" height="32" fill={ink}/>
  <text x="300" y="194" font-size="16" letter-spacing="2" fill={cream}>
    "FEATS THAT DEFIED ALL ARITHMETIC"
  </text>
}

view Feat(entry: Entry) {
  live offer = entry.feat.offer
  live dice_y = 58 + entry.lines.size * line_height

  <g class="feat" transform="translate(300 {entry.top})">
    <text class="feat-odds" y="30" font-size="30" font-weight="bold" fill={red}>
      "{one_in(@offer.ways)} · {crowns(@offer.prize())}"
    </text>
    for at, line in entry.lines key at {
      <text class="feat-line" y={57 + at * line_height} font-size="21" font-weight="bold">
        {line}
      </text>
    }
    <g transform="translate(0 {@dice_y}) scale(0.4)">
      if @offer.stunt.tries == :twice_in_a_row {
        <g transform="translate(-215 0)"><Dice roll={entry.feat.first}/></g>
        <g transform="translate(215 0)"><Dice roll={entry.feat.last_roll()}/></g>
      } else {
        <Dice roll={entry.feat.last_roll()}/>
      }
    </g>
    <path
      d="M -250 {@dice_y} h 70 M 250 {@dice_y} h -70"
      stroke={red}
      stroke-width="4"
      stroke-dasharray="0 10"
      stroke-linecap="round"
    />
  </g>
}

view Dice(roll: Roll) {
  for flea in Flea.all {
    <g transform="translate({(Int(flea) - 2) * 72} 0)"><Die flea={flea} face={roll.face(flea)}/></g>
  }
}

view Footer(shows: List<Show>) {
  <rect x="9" y="12" width="582" height="84" fill={red}/>
  <text class="billing" x="300" y="48" font-size="25" font-weight="bold" fill={brass}>
    {billing(tour.ending(shows))}
  </text>
  <text class="takings" x="300" y="77" font-size="19" fill={cream}>
    "{crowns(takings(shows))} won in {shows.size.with_noun("show", "shows")}"
  </text>
}

table billing(ending: Ending?) -> Text {
  none                    => "Now on tour"
  some(:triumph)          => "As performed before the Queen"
  some(:run_out_of(town)) => "Banned in {town.title}"
}
