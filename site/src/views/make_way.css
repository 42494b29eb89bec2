.make-way { display: flex; flex-direction: column; align-items: center; gap: 12px }
h3 { color: var(--crimson); font-size: 18px; line-height: 1.25; text-align: center }
ul { display: grid; grid-template-columns: 1fr 1fr; gap: 10px; width: 100%; margin: 0; padding: 0; list-style: none }
li { display: grid; grid-template-rows: 1fr; margin: 0 }
.prospect { color: var(--secret-deep); font-weight: 700; text-align: center }
button.quiet { min-height: 40px; padding-inline: 24px }

.old-boast {
  display: flex;
  flex-direction: column;
  align-items: center;
  justify-content: center;
  gap: 0;
  min-height: 56px;
  padding: 4px 10px;
  border: 1.5px solid var(--paper-edge);
  border-radius: 4px;
  background: var(--new-paper);
  font-size: 18px;
  line-height: 1.1;
  text-align: center;
}

.old-boast:hover { border-color: var(--crimson) }
.old-boast small { color: var(--crimson); font-size: 14px; font-style: italic }

@media (max-width: 640px) {
  h3 { font-size: 16px }
  ul:not(.boasts) { grid-template-columns: 1fr; gap: 8px }
}
