// The inside of the tent. A narrow screen shows only the middle of it.
pub view Scenery() {
  <svg viewBox="0 0 900 300" preserveAspectRatio="xMidYMax slice" aria-hidden="true">
    <defs>
      <radialGradient id="limelight" cx="0.58" cy="0.66" r="0.68">
        <stop offset="0" stop-color="#ffe9b0" stop-opacity="0.6"/>
        <stop offset="0.5" stop-color="#ffd98a" stop-opacity="0.2"/>
        <stop offset="1" stop-color="#24101a" stop-opacity="0.7"/>
      </radialGradient>
    </defs>
    <rect width="900" height="300" fill="#ead2a2"/>
    for stripe in -7..7 {
      <path d="M 450 -420 L {450 + stripe * 96} 300 h 48 Z" fill="#d98f76"/>
    }
    <ellipse cx="450" cy="312" rx="600" ry="98" fill="#a81f27"/>
    <ellipse
      cx="450"
      cy="312"
      rx="590"
      ry="91"
      fill="none"
      stroke="#f0be55"
      stroke-width="4"
      stroke-dasharray="0 22"
      stroke-linecap="round"
    />
    <ellipse cx="450" cy="316" rx="580" ry="88" fill="#d9a860"/>
    <rect width="900" height="300" fill="url(#limelight)"/>
    for scallop in 0..18 {
      <path
        d="M {scallop * 50} -2 v 4 a 25 16 0 0 0 50 0 v -4 Z"
        fill={if scallop % 2 == 0 { "#8d1820" } else { "#e3ab41" }}
        stroke="#2e1b16"
        stroke-width="1.5"
      />
    }
  </svg>
}
