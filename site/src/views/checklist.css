ul { display: flex; flex-wrap: wrap; gap: 6px; margin: auto 0 0; padding: 0; list-style: none }

li {
  display: flex;
  align-items: center;
  gap: 5px;
  margin: 0;
  padding: 3px 12px 3px 8px;
  border: 1.5px solid var(--paper-edge);
  border-radius: 16px;
  font-size: 16px;
  line-height: 1.3;
}

li > :first-child { display: flex }
.which-roll { padding-left: 12px; border-color: var(--ink); background: var(--ink); color: var(--paper) }
.true { border-color: #1d7036; background: #dcebc4 }
.true > :first-child { color: #1d7036 }
.false { border-color: var(--crimson); background: #f8d8c8 }
.false > :first-child { color: var(--crimson) }
.total { border-color: transparent; color: var(--faded-ink); font-style: italic }
