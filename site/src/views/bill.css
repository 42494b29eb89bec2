.bill { display: grid; grid-template-columns: minmax(0, 1fr) 215px; gap: 18px; min-height: 192px }
.wording { display: flex; flex-direction: column; gap: 6px }
.heading-row { flex-wrap: wrap; gap: 2px 8px; min-height: 24px }
.true-chance { padding: 0 10px; border-radius: 99px; background: var(--secret-deep); color: #d9fff5; font-size: 15px; line-height: 24px }
.sentence { font: 700 21px/1.25 var(--font-heading); text-wrap: pretty }
.struck { text-decoration: line-through 2px var(--crimson) }
.prompt { color: var(--faded-ink); font-size: 21px; font-style: italic; line-height: 1.25 }

.pasted { display: flex; align-items: end; justify-content: space-between; gap: 8px; margin-top: auto }
.pasted :global(ul) { flex: 1; gap: 5px; min-height: 0 }

.pasted :global(li) {
  gap: 0;
  padding: 0;
  border: 1px solid var(--paper-edge);
  border-radius: 3px;
  background: var(--old-paper);
  color: var(--ink);
  font-size: 15px;
}

.pasted :global(li):has(.twist) { background: #f5cb66 }
.pasted :global(li):has(.padding-mark) { border: 1px dashed var(--faded-ink) }

/* The mark fits under its scrap's words, and makes the scrap no taller. */
.lettering { display: flex; flex-direction: column }
.lettering:has(.padding-mark) { line-height: 15px }
.padding-mark { color: var(--crimson); font-size: 13px; font-style: italic; line-height: 13px }
.peel { display: grid; place-items: center; width: 28px; height: 28px; color: var(--faded-ink) }

.stub {
  display: flex;
  flex-direction: column;
  gap: 8px;
  padding-left: 18px;
  border-left: 2px dashed var(--paper-edge);
  text-align: center;
}

.offer { margin-block: auto }
.odds { color: var(--faded-ink); font-size: 18px; line-height: 1.2 }
.prize { color: var(--crimson); font: 700 25px/1.1 var(--font-heading) }
.blank { color: var(--faded-ink); font: italic 19px var(--font-sans) }

.outlook, .purse-share { color: var(--faded-ink); font-size: 15px; line-height: 1.3 }
.short { color: var(--crimson); font-style: italic }
.payout { margin-top: 14px; font-size: 19px; font-weight: 700 }

.stamp {
  display: inline-block;
  padding: 4px 10px;
  border: 3px double;
  text-transform: uppercase;
  rotate: -6deg;
  animation: thump 250ms ease-in;
}

.landed { color: #1d7036 }

@keyframes thump {
  from { scale: 2; opacity: 0 }
}

@media (forced-colors: active) {
  .pasted :global(.sortable-handle) { color: CanvasText }
}

@media (max-width: 640px) {
  .bill { display: flex; flex-direction: column; gap: 10px; padding: 16px }
  .sentence, .prompt { font-size: 18px }
  .prize { font-size: 18px }
  .big { flex: 0 1 auto; min-width: 110px; padding: 12px 8px; font-size: 15px; white-space: normal }
  .pasted { flex-wrap: wrap; justify-content: end }
  .pasted :global(ul) { flex-basis: 100% }
  .pasted :global(li) { font-size: 14px }
  .heading-row .caption { letter-spacing: 0.02em }
  .true-chance { padding: 0 7px; font-size: 13.5px }
  .stub { flex-direction: row; align-items: center; justify-content: space-between; padding: 10px 0 0; border-left: 0; border-top: 2px dashed var(--paper-edge); text-align: left }

  /* However long the sentence is, the button that presents the roll stays on the screen. */
  .presenting { position: sticky; bottom: 0; margin: 0 -6px -6px; padding: 8px 6px; background: var(--paper) }
  .presenting .big { max-width: 124px }
}
