ol { display: flex; gap: 6px; margin: 0; padding: 0; list-style: none }

.stop {
  position: relative;
  display: grid;
  flex: 1 1 auto;
  grid-template-columns: 1fr auto;
  align-items: center;
  gap: 0 8px;
  margin: 0;
  padding: 4px 10px 6px;
  overflow: hidden;
  border: 1px solid #f0be5533;
  border-radius: 7px;
  background: var(--backstage);
  color: var(--dim-brass);
  line-height: 1.25;
  white-space: nowrap;
}

.stop[aria-current] { border-color: var(--brass); background: #5a2030; color: var(--paper) }
.town { font: 700 14px/1.3 var(--font-heading) }
.rent { grid-column: 1 / -1; font-size: 15px }
.progress { position: absolute; bottom: 0; left: 0; height: 3px; background: var(--brass); transition: width 700ms }
.paid .progress { background: #7fd48a }

.lamps { display: flex; gap: 3px }
.lamp { width: 10px; height: 10px; border: 1px solid; border-radius: 50% }
.landed { border-color: var(--brass); background: var(--brass); box-shadow: 0 0 6px var(--brass) }

.flopped {
  border: 0;
  border-radius: 0;
  background: #ff8474;
  clip-path: polygon(20% 0, 50% 30%, 80% 0, 100% 20%, 70% 50%, 100% 80%, 80% 100%, 50% 70%, 20% 100%, 0 80%, 30% 50%, 0 20%);
}

/* Forced colors paint out a background, unless it's one of their own. */
@media (forced-colors: active) {
  .landed, .flopped, .stop .progress { background: CanvasText }
}

/* The tour has a row to itself here, and takes a second sooner than cut off any winnings. */
@media (max-width: 1000px) {
  ol { flex-wrap: wrap }
}

/* A phone has room for the words of just the town that the circus is in. */
@media (max-width: 640px) {
  .stop:not([aria-current]) { flex: none; gap: 0; padding-inline: 7px }
  .stop:not([aria-current]) :is(.town, .rent) { position: absolute; clip-path: inset(50%) }
}

/* With less room still, as at 400% zoom, the other towns' lamps stand one above another. */
@media (max-width: 350px) {
  .stop:not([aria-current]) .lamps { flex-direction: column }
}
