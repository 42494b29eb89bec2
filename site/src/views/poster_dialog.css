.poster-dialog {
  width: min(560px, 100vw - 16px);
  max-width: none;
  max-height: calc(100dvh - 24px);
  padding: 14px;
  border: 1px solid #f0be5555;
  background: var(--night);
  color: var(--paper);
}

.actions { --gap: 6px }
.poster-dialog :global(#poster) { display: block; flex: none; width: 100%; max-height: max(560px, 100dvh - 104px); margin-top: 12px }
