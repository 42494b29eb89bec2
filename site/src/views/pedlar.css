svg { display: block; width: 100%; stroke: var(--ink); stroke-width: 2.5; stroke-linecap: round; stroke-linejoin: round }

.shadow { fill: #0003; stroke: none }
.red { fill: #c4272f }
.linen { fill: #fff8e7 }
.black { fill: #2a1c22 }
.brass { fill: var(--brass) }
.wood { fill: #a8703a }
.teal { fill: #1f6f68 }
.violet { fill: #8a4bbf }
.skin { fill: #f2c39a }
.hair { fill: #d9d2cc }
.nose { fill: #e58a72; stroke-width: 2 }
.mouth { fill: #7a1a1e; stroke-width: 2 }
.blush { fill: #e58a7288; stroke: none }
.spot { fill: #fff8e7; stroke: none }
.glint { fill: var(--secret); stroke: none }
.line { fill: none; stroke-width: 3 }
.string { fill: none; stroke-width: 1.5 }
.trim { fill: none; stroke: var(--brass) }
.hoop { fill: none; stroke: #c8901c; stroke-width: 3 }
