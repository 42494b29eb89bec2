button.quiet.opener { border-color: var(--brass); color: var(--brass); font-weight: 700 }

/* It hangs from the top, so that she stays put when the shelves give way to a choice. */
.cart {
  --headroom: max(8px, 50dvh - 320px);
  width: min(860px, 100vw - 16px);
  max-width: none;
  max-height: calc(100dvh - var(--headroom) - 8px);
  margin-top: var(--headroom);
  padding: 20px 24px 24px;
  border: 0;
}

.counter { display: grid; grid-template: auto 1fr / 280px minmax(0, 1fr); gap: 8px 12px }
.counter .heading-row { flex-wrap: wrap; gap: 6px }
.portrait { grid-row: span 2; align-self: end }
.patter { align-self: center; justify-self: start }

.current-offer { margin-block: 8px 10px; color: var(--faded-ink); line-height: 1.3 }
.current-offer b { color: var(--ink) }

@media (max-width: 760px) {
  .cart { --headroom: 8px }
}

@media (max-width: 640px) {
  .cart { padding: 16px }
  .counter { grid-template-columns: 150px minmax(0, 1fr); gap: 6px }
  .counter .heading-row { grid-area: 1 / 1 / 2 / 3 }
  .portrait { grid-row: 2 }
  .patter { padding: 6px 10px; font-size: 15px }
  .current-offer { font-size: 15px }
}
