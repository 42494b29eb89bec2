section { display: flex; flex-direction: column; align-items: center; gap: 8px; padding-top: 8px; text-align: center }
h2 { color: var(--brass); font-size: 24px }
.summary { font-size: 19px }
.row { justify-content: center; margin-top: 6px }
.record { color: var(--dim-brass); font-style: italic }
