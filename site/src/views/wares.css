.wares { display: grid; grid-template-columns: repeat(12, 1fr); gap: 10px; margin: 0; padding: 0; list-style: none }

.ware {
  display: flex;
  flex-direction: column;
  grid-column: span 3;
  gap: 6px;
  margin: 0;
  padding: 10px 12px;
  border: 1.5px solid var(--paper-edge);
  border-radius: 9px;
  background: var(--old-paper);
}

.trick-ware { grid-column: span 4; border-color: var(--trick-edge); background: var(--trick-face); color: var(--trick-ink) }

.boast-ware { background: var(--new-paper) }
.phrase { font-size: 18px; line-height: 1.1 }
.boast-ware small { color: var(--faded-ink); font-style: italic }

/* There's room for a refusal, so that the buttons don't move when something is bought. */
.about { display: flex; flex: 1; flex-direction: column; gap: 2px; min-height: 88px; line-height: 1.2 }
.about > b { display: flex; align-items: center; gap: 6px; font: 700 15px/1.25 var(--font-heading) }
small { color: inherit; font-size: 14.5px; line-height: 1.2 }
.prospect { color: var(--secret); font-size: 15px; font-weight: 700 }
.assurance { color: var(--secret); font-style: italic }
.refusal { margin-top: auto; color: var(--crimson); font-size: 15px; font-style: italic }
.trick-ware .refusal { color: #ffd0c4 }

.buy {
  justify-content: center;
  min-height: 40px;
  padding: 4px 8px;
  border: 2px solid var(--ink);
  border-radius: 8px;
  background: var(--brass);
  color: var(--ink);
  font: 700 15px/1.2 var(--font-heading);
  text-align: center;
}

.buy:hover { background: #ffd970 }
.buy[aria-disabled="true"] { border: 1.5px dashed; background: none; color: inherit; opacity: 0.8 }

@media (max-width: 760px) {
  .wares { gap: 6px }
  .ware { flex-direction: row; grid-column: 1 / -1; align-items: center; padding: 6px 8px 6px 10px }
  .about { justify-content: center; min-height: 56px }
  .refusal { margin-top: 0 }
  .buy { flex: none; width: 104px; min-height: 44px; padding-inline: 4px; font-size: 14px; white-space: normal }
}
