.figure { display: block; width: 100%; overflow: visible; stroke-linecap: round; stroke-linejoin: round }

.shadow { fill: #0004 }
.drum { fill: var(--paper); stroke: var(--ink); stroke-width: 2.5 }
.drumhead { fill: var(--brass); stroke: var(--ink); stroke-width: 2.5 }
.trim { fill: none; stroke: var(--crimson); stroke-width: 3 }
text { fill: var(--ink); font: 700 17px var(--font-heading); text-anchor: middle }

.limbs path { fill: none; stroke: #2e1b16; stroke-width: 3.6 }
.limbs .feeler { stroke-width: 2.2 }
.bobble { fill: var(--crimson); stroke: var(--ink); stroke-width: 1.5 }
.eye { fill: #fff; stroke: var(--ink); stroke-width: 2.2 }
.pupil { fill: var(--ink); translate: -2px 1px; transition: translate 200ms }
.arm { transform-origin: 28px -2px; transition: rotate 300ms }

/* No two fleas move in step. */
.seat-red { --lag: 0ms; --turn: 360deg }
.seat-blue { --lag: 110ms; --turn: -360deg }
.seat-gold { --lag: 40ms; --turn: 720deg }
.seat-green { --lag: 150ms; --turn: 360deg }
.seat-violet { --lag: 80ms; --turn: -720deg }

.waiting .flea { animation: breathe 2.4s calc(var(--lag) * -14) ease-in-out infinite }
.leaping .flea { animation: leap 850ms var(--lag), spin 850ms var(--lag) ease-in-out }
.cheering .flea { animation: bounce 600ms var(--lag) 5 }
.cheering .arm { rotate: -60deg }
.cheering .pupil { translate: 0 -2px }
.slumped .flea { translate: 0 3px; rotate: calc(var(--turn) / 90); transition: 400ms }
.slumped .arm { rotate: 60deg }
.slumped .pupil { translate: 0 3.5px }

@keyframes breathe { 50% { translate: 0 2px } }
@keyframes spin { to { rotate: var(--turn) } }

@keyframes leap {
  0% { animation-timing-function: ease-out }
  50% { translate: 0 -85px; animation-timing-function: ease-in }
}

@keyframes bounce {
  0% { animation-timing-function: ease-out }
  50% { translate: 0 -20px; animation-timing-function: ease-in }
}
