import ../rules/dice { Face, Flea }

table paint(flea: Flea) -> Literal {
  :red    => "#d63a33"
  :blue   => "#2f74d6"
  :gold   => "#f2b632"
  :green  => "#2c9450"
  :violet => "#9150cc"
}

// Each pip's column and row, counted from the middle.
fn pips(face: Face) -> List<(Int, Int)> {
  var found = List<(Int, Int)>()
  if face % 2 == 1 { found.push((0, 0)) }
  if face >= 2 { found.extend([(-1, 1), (1, -1)]) }
  if face >= 4 { found.extend([(-1, -1), (1, 1)]) }
  if face == 6 { found.extend([(-1, 0), (1, 0)]) }
  found
}

// A die that's 60 units wide, centered on the origin. It needs no style sheet, so that it looks the
// same on a poster that has been saved.
pub view Die(flea: Flea, face: Face) {
  <g class="die">
    <rect
      x="-30"
      y="-30"
      width="60"
      height="60"
      rx="13"
      fill={paint(flea)}
      stroke="#2e1b16"
      stroke-width="3"
    />
    <path
      d="M -24 -14 q 0 -10 10 -10"
      fill="none"
      stroke="#fff"
      stroke-opacity="0.4"
      stroke-width="2.5"
      stroke-linecap="round"
    />
    for (column, row) in pips(face) key column * 3 + row {
      <circle
        class="pip"
        cx={column * 15}
        cy={row * 15}
        r="5.6"
        fill={if flea == :gold { "#2e1b16" } else { "#fff8e7" }}
      />
    }
  </g>
}
