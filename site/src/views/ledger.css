.ledger {
  display: flex;
  flex-direction: column;
  gap: 8px;
  min-height: 368px;
  padding: 12px 14px;
  border: 1px solid #f0be5533;
  border-radius: 10px;
  background: var(--backstage);
}

svg { width: 100%; max-width: 480px; margin-inline: auto; overflow: visible }
.unlit { fill: #573446 }
.grid { fill: var(--backstage); opacity: 0.75 }
.honest { --dot: #ffd970 }
.savable { --dot: #23867d }
path:is(.honest, .savable) { fill: var(--dot) }

.marker { fill: none; stroke: #fff; stroke-width: 0.8; transition: transform 100ms linear }
.halo { stroke: var(--night); stroke-width: 2 }

.tally.honest { color: #ffd970 }
.tally.savable { color: var(--secret) }
.figure { display: flex; align-items: baseline; gap: 7px; line-height: 1.25 }
.figure::before { content: ""; flex: none; width: 11px; height: 11px; background: currentColor }
.figure b { margin-left: auto; font: 700 16px var(--font-heading); text-align: right }
.rolls { padding-left: 18px }
.rolls, .legend { color: var(--dim-brass); font-size: 15px; line-height: 1.3 }

/* The dots keep their colors, so the key does too. Gold needs an edge to show on white. */
@media (forced-colors: active) {
  .figure::before { forced-color-adjust: none; background: var(--dot); outline: 1px solid CanvasText }
}
