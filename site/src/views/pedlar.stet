pub view Pedlar() {
  <svg class="character" viewBox="0 0 420 270" role="img" aria-label="The pedlar and her cart">
    <ellipse class="shadow" cx="205" cy="259" rx="198" ry="8"/>
    <Canopy/>
    <Barrow/>
    <g transform="translate(250 0)"><Body/><Head/></g>
  </svg>
}

// The awning, with scraps pegged out under it and cards propped on the counter.
view Canopy() {
  <path class="wood" d="M 30 56 h 8 v 110 h -8 Z M 212 56 h 8 v 110 h -8 Z"/>
  for stripe in 0..6 {
    <path
      class={if stripe % 2 == 0 { "red" } else { "linen" }}
      d="M {44 + stripe * 27} 16 h 27 L {49 + stripe * 38} 54 a 19 14 0 0 1 -38 0 Z"
    />
  }
  <circle class="brass" cx="125" cy="10" r="6"/>
  <path class="string" d="M 38 76 Q 125 92 212 76"/>
  <path class="linen" d="M 62 80 l 52 5 l -4 9 l 2 12 l -52 -5 l 3 -10 Z"/>
  <path class="linen" d="M 136 85 l 52 -5 l -1 11 l 3 10 l -52 5 l 2 -12 Z"/>
  <path class="string" d="M 72 89 l 32 3 M 72 95 l 22 2 M 147 92 l 32 -3 M 147 98 l 22 -2"/>
  for card in 0..3 {
    <g transform="translate({70 + card * 40} 142) rotate({card * 8 - 8})">
      <rect class="teal" x="-16" y="-25" width="32" height="48" rx="5"/>
      <path class="glint" d="M 0 -14 l 7 10 l -7 10 l -7 -10 Z"/>
    </g>
  }
  <path class="brass" d="M 184 138 l -5 -10 h 22 l -5 10 q 16 12 10 24 h -32 q -6 -12 10 -24 Z"/>
}

view Barrow() {
  <path class="wood" d="M 222 178 L 282 170 l 1 8 L 222 187 Z M 196 210 h 9 l 4 48 h -9 Z"/>
  <path class="red" d="M 24 166 H 226 L 218 216 H 32 Z"/>
  <path class="trim" d="M 130 179 H 210 L 206 204 H 130 Z"/>
  <rect class="brass" x="16" y="158" width="218" height="11" rx="4"/>
  <g transform="translate(78 218)">
    <circle class="brass" r="40"/>
    <circle class="linen" r="31"/>
    for spoke in 0..4 {
      <path class="line" d="M -31 0 H 31" transform="rotate({spoke * 45})"/>
    }
    <circle class="red" r="8"/>
  </g>
}

view Body() {
  <path
    class="black"
    d="M 64 238 h 17 v 21 h -29 q 0 -9 12 -11 Z M 106 238 h -17 v 21 h 29 q 0 -9 -12 -11 Z"
  />
  <path class="teal" d="M 58 172 Q 36 210 34 240 Q 85 252 136 240 Q 134 210 112 172 Z"/>
  <path class="linen" d="M 66 178 Q 54 205 56 230 Q 85 238 114 230 Q 116 205 104 178 Z"/>
  <path class="red" d="M 76 200 h 20 v 12 q -10 10 -20 0 Z"/>
  <path class="linen" d="M 58 130 Q 44 150 26 164 L 34 178 Q 56 168 66 150 Z"/>
  <circle class="skin" cx="26" cy="173" r="9"/>
  <path class="linen" d="M 112 130 L 134 148 L 144 126 L 157 132 L 142 170 L 108 152 Z"/>
  <circle class="brass" cx="153" cy="108" r="9"/>
  <circle class="skin" cx="151" cy="124" r="9"/>
  <path class="black" d="M 60 126 Q 50 155 59 180 Q 85 186 111 180 Q 120 155 110 126 Z"/>
  <path
    class="violet"
    d="M 62 116 Q 46 126 44 144 Q 66 146 85 164 Q 104 146 126 144 Q 124 126 108 116 Z"
  />
  <circle class="brass" cx="85" cy="150" r="5"/>
}

view Head() {
  <path class="red" d="M 110 60 l 24 -14 l -2 20 Z M 112 66 l 26 6 l -14 14 Z"/>
  <circle class="hair" cx="56" cy="86" r="10"/>
  <circle class="hair" cx="114" cy="86" r="10"/>
  <circle class="hoop" cx="54" cy="106" r="7"/>
  <circle class="hoop" cx="116" cy="106" r="7"/>
  <ellipse class="skin" cx="85" cy="93" rx="30" ry="32"/>
  <path class="hair" d="M 55 88 Q 56 62 85 62 Q 114 62 115 88 Q 96 84 85 70 Q 74 84 55 88 Z"/>
  <path class="red" d="M 51 82 Q 48 46 85 46 Q 122 46 119 82 Q 106 64 85 64 Q 64 64 51 82 Z"/>
  for (x, y) in [(62, 64), (76, 55), (94, 55), (108, 64)] key x {
    <circle class="spot" cx={x} cy={y} r="2.6"/>
  }
  <circle class="blush" cx="66" cy="103" r="6"/>
  <circle class="blush" cx="104" cy="103" r="6"/>
  <circle class="black" cx="73" cy="91" r="2"/>
  <path class="line" d="M 92 92 q 6 -5 12 0"/>
  <path class="mouth" d="M 73 108 q 12 15 24 0 q -12 4 -24 0 Z"/>
  <ellipse class="nose" cx="84" cy="99" rx="6" ry="5"/>
}
