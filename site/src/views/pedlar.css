svg { display: block; width: 100% }

/* The other paints are those of .character, in style.css. */
.shadow { fill: #0003; stroke: none }
.wood { fill: #a8703a }
.teal { fill: #1f6f68 }
.violet { fill: #8a4bbf }
.hair { fill: #d9d2cc }
.blush { fill: #e58a7288; stroke: none }
.spot { fill: var(--linen); stroke: none }
.glint { fill: var(--secret); stroke: none }
.string { fill: none; stroke-width: 1.5 }
.trim { fill: none; stroke: var(--brass) }
.hoop { fill: none; stroke: #c8901c; stroke-width: 3 }
