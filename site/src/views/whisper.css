.whisper { display: flex; flex-wrap: wrap; align-items: center; gap: 4px 14px; min-height: 32px; margin-top: 10px; color: var(--secret) }
p { font-size: 19px; font-style: italic }

@media (max-width: 640px) {
  .whisper { flex-wrap: nowrap; justify-content: space-between; min-height: 42px; margin-top: 6px }
  p { font-size: 17px; line-height: 1.2 }
  button { flex: none }
}
