.whisper { display: flex; flex-wrap: wrap; align-items: center; gap: 4px 14px; min-height: 32px; margin-top: 10px; color: var(--secret) }
p { font-size: 19px; font-style: italic }
