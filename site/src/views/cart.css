.opener { border-color: var(--brass); color: var(--brass) }

.cart { width: min(860px, 100vw - 16px); max-width: none; max-height: calc(100dvh - 16px); gap: 10px; padding: 20px 24px 24px; border: 0 }
.counter { display: grid; gap: 10px }

.patter {
  padding: 7px 16px;
  border: 2px solid var(--ink);
  border-radius: 18px;
  background: #fffaf0;
  font-size: 19px;
  font-style: italic;
  line-height: 1.25;
  box-shadow: 0 3px 0 #0003;
}

.current-offer { color: var(--faded-ink); line-height: 1.3 }
.current-offer b { color: var(--ink) }

@media (max-width: 640px) {
  .cart { padding: 16px }
  .patter { padding: 6px 10px; font-size: 16px }
  .current-offer { font-size: 15px }
}
