import ../rules/dice { Face, Flea }
import ./die { Die }

pub type Pose = waiting | leaping | cheering | slumped

// A flea on its drum.
pub view FleaFigure(flea: Flea, face: Face, pose: Pose) {
  <svg class="figure {pose.name} seat-{flea.name}" viewBox="-55 -72 110 168" aria-hidden="true">
    <Drum flea={flea}/>
    <g class="flea">
      <g class="limbs">
        <Limbs/>
        <g transform="scale(-1 1)"><Limbs/></g>
      </g>
      <Die flea={flea} face={face}/>
      for x in [-10, 10] {
        <circle class="eye" cx={x} cy="-35" r="8.5"/>
        <circle class="pupil" cx={x} cy="-35" r="3.6"/>
      }
    </g>
  </svg>
}

// The limbs and the feeler of one side.
view Limbs() {
  <path d="M 20 26 L 42 20 L 26 50 h 11"/>
  <path d="M 11 28 L 15 40 L 9 50 h 7"/>
  <path class="arm" d="M 28 -2 l 12 6 l 7 -8"/>
  <path class="feeler" d="M 9 -42 q 2 -14 13 -17"/>
  <circle class="bobble" cx="23" cy="-59" r="3.2"/>
}

view Drum(flea: Flea) {
  <ellipse class="shadow" cy="88" rx="54" ry="8"/>
  <path class="drum" d="M -44 50 L -47 85 Q 0 97 47 85 L 44 50 Z"/>
  <ellipse class="drumhead" cy="50" rx="44" ry="8"/>
  <path class="trim" d="M -45 82 Q 0 93 45 82"/>
  <text y="78">{flea.title}</text>
}
