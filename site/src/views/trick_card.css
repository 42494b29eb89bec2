.trick {
  display: flex;
  align-items: center;
  justify-content: start;
  gap: 10px;
  width: 100%;
  padding: 6px 10px;
  border: 1.5px solid var(--trick-edge);
  border-radius: 9px;
  background: var(--trick-face);
  color: var(--trick-ink);
  text-align: left;
  transition: translate 120ms, opacity 120ms;
}

.trick:disabled { opacity: 1; cursor: default }
.trick.unusable { opacity: 0.45 }
.trick:hover:enabled { translate: 0 -2px; border-color: var(--secret) }
.trick[aria-pressed="true"] { background: var(--secret); color: #0b2a2a; box-shadow: 0 0 16px #6fdcc688 }

.emblem {
  display: grid;
  flex: none;
  place-items: center;
  width: 34px;
  height: 34px;
  border-radius: 50%;
  background: #0b2a2a;
  color: var(--secret);
  font-size: 19px;
}

.lettering { display: flex; flex-direction: column; line-height: 1.15 }
b { font: 700 15px/1.25 var(--font-heading) }
small { color: inherit; font-size: 14.5px }
