.cards { display: grid; gap: 6px; margin-top: 4px }
.in-play .cards { grid-template-columns: repeat(3, 1fr); gap: 10px; min-height: 72px; margin-top: 8px }
.in-play .cards:has(> :nth-child(4)) { grid-template-columns: repeat(4, 1fr) }
.bare { grid-column: 1 / -1; color: var(--dim-brass); font-style: italic }

/* On a phone, cards that are in play go right under the fleas, so that both are on the screen. */
@media (max-width: 640px) {
  .in-play { order: -1; margin-top: -6px }
  .in-play .cards { gap: 6px; margin-top: 6px }
  .in-play .cards:has(> :nth-child(4)) { grid-template-columns: 1fr 1fr }
  .in-play :global(.emblem) { display: none }
  .in-play :global(.trick) { align-items: start; padding: 6px }
  .in-play :global(.trick b) { font-size: 14px }
}
