.cards { display: grid; gap: 6px; margin-top: 4px }
.in-play .cards { grid-template-columns: repeat(3, 1fr); gap: 10px; min-height: 72px; margin-top: 8px }
.bare { grid-column: 1 / -1; color: var(--dim-brass); font-style: italic }

@media (max-width: 640px) {
  .in-play .cards { grid-template-columns: 1fr; gap: 6px; min-height: 0 }
}
