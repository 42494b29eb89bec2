.make-way { display: flex; flex-direction: column; align-items: center; gap: 12px }
h3 { color: var(--crimson); font-size: 18px; line-height: 1.25; text-align: center }
ul { display: grid; grid-template-columns: 1fr 1fr; gap: 10px; width: 100%; margin: 0; padding: 0; list-style: none }
li { display: grid; grid-template-rows: 1fr; margin: 0 }
.prospect { color: #17504c; font-weight: 700; text-align: center }
button.quiet { min-height: 40px; padding-inline: 24px }

@media (max-width: 640px) {
  h3 { font-size: 16px }
  ul { grid-template-columns: 1fr; gap: 8px }
}
