import ../game
import ../patter { Mood, Remark }

live remark: Remark = if game.is_airborne {
  patter.on_throw()
} else if game.act is some(act) {
  patter.on_act(act)
} else if game.finished_show is some(show) {
  patter.on_show(show)
} else {
  patter.on_quote(game.current_quote)
}

pub view Ringmaster() {
  <svg
    class="character {@remark.mood.name}"
    viewBox="0 0 190 270"
    preserveAspectRatio="xMidYMin slice"
    role="img"
    aria-label="The ringmaster"
  >
    <Body/>
    <Head mood={@remark.mood}/>
  </svg>
  <p class="speech speech-bubble" role="status">{@remark.words}</p>
}

view Body() {
  <ellipse class="shadow" cx="85" cy="259" rx="58" ry="8"/>
  <path
    class="red"
    d="M 48 170 Q 30 215 26 232 Q 52 226 62 196 Z M 122 170 Q 138 210 141 228 Q 118 224 108 196 Z"
  />
  <path class="linen" d="M 56 186 L 62 228 H 81 L 85 204 L 89 228 H 108 L 114 186 Z"/>
  <path
    class="black"
    d="M 61 224 h 21 l -2 35 h -31 q 0 -9 15 -11 Z M 109 224 h -21 l 2 35 h 31 q 0 -9 -15 -11 Z"
  />
  <path
    class="red"
    d="M 56 122 Q 28 134 20 160 Q 30 178 50 184 L 55 171 Q 42 166 38 158 L 54 144 Z"
  />
  <g class="flourish">
    <path class="cane" d="M 160 150 L 173 72"/>
    <circle class="brass" cx="174" cy="67" r="6"/>
    <path class="red" d="M 112 122 L 140 138 L 156 116 L 168 126 L 146 158 L 114 146 Z"/>
    <circle class="linen" cx="165" cy="117" r="9"/>
  </g>
  <path class="red" d="M 58 118 Q 36 165 52 194 Q 85 204 118 194 Q 134 165 112 118 Z"/>
  <path class="brass" d="M 72 120 Q 58 165 68 197 L 85 204 L 102 197 Q 112 165 98 120 Z"/>
  <path class="linen" d="M 72 118 L 85 150 L 98 118 Z"/>
  for y in [161, 174, 187] { <circle class="black" cx="85" cy={y} r="1.8"/> }
  <path class="brass" d="M 44 130 q 4 -15 22 -12 l -3 10 Z M 126 130 q -4 -15 -22 -12 l 3 10 Z"/>
  <path class="black" d="M 85 128 l -12 -5 v 12 Z M 85 128 l 12 -5 v 12 Z"/>
}

view Head(mood: Mood) {
  <circle class="skin" cx="54" cy="88" r="7"/>
  <circle class="skin" cx="116" cy="88" r="7"/>
  <ellipse class="skin" cx="85" cy="89" rx="31" ry="33"/>
  <g class="hat">
    <path class="black" d="M 60 58 L 54 12 Q 85 3 116 12 L 110 58 Z"/>
    <path class="red" d="M 58.5 45 H 111.5 L 110 57 H 60 Z"/>
    <path class="black" d="M 42 54 Q 85 62 128 54 Q 124 66 85 66 Q 46 66 42 54 Z"/>
  </g>
  <path class="line" d={brows(mood)}/>
  <circle class="black" cx="74" cy="84" r="2"/>
  <circle class="black" cx="99" cy="84" r="2"/>
  <g class="monocle">
    <circle class="lens" cx="98" cy="84" r="9"/>
    <path class="chain" d="M 106 88 q 10 14 5 32"/>
  </g>
  <path class="mouth" d={mouth(mood)}/>
  <path
    class="black"
    d="M 86 98 Q 72 92 62 100 Q 52 104 48 94 Q 46 112 66 108 Q 78 106 86 101 Q 94 106 106 108 Q 126 112 124 94 Q 120 104 110 100 Q 100 92 86 98 Z"
  />
  <ellipse class="nose" cx="86" cy="93" rx="6.5" ry="5.5"/>
}

table brows(mood: Mood) -> Str {
  :genial     => "M 66 76 q 7 -5 14 -1 M 91 73 q 8 -5 15 0"
  :scornful   => "M 66 74 l 14 6 M 91 75 l 15 -6"
  :astonished => "M 66 75 q 7 -9 14 -3 M 91 72 q 8 -6 15 3"
}

table mouth(mood: Mood) -> Str {
  :genial     => "M 76 107 q 10 15 20 0 Z"
  :scornful   => "M 78 114 q 8 -5 16 -1 Z"
  :astonished => "M 80 112 a 6 8 0 1 0 12 0 a 6 8 0 1 0 -12 0"
}
