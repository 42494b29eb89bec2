h2 { flex: 1 }
.heading-row { gap: 6px }

.scraps {
  display: grid;
  grid-template-columns: repeat(4, 1fr);
  grid-template-rows: 1fr 1fr;
  grid-auto-flow: column;
  gap: 10px 12px;
  margin-top: 8px;
}

/* Each scrap looks torn from an old playbill. */
.scrap {
  position: relative;
  isolation: isolate;
  display: flex;
  flex-direction: column;
  align-items: center;
  justify-content: center;
  gap: 1px;
  min-height: 68px;
  padding: 6px 10px;
  background: none;
  color: var(--ink);
  text-align: center;
  rotate: -0.8deg;
  transition: translate 120ms;
  animation: deal 350ms ease-out;
}

.scrap::before {
  content: "";
  position: absolute;
  inset: 0;
  z-index: -1;
  background: linear-gradient(160deg, var(--paper), var(--old-paper));
  clip-path: polygon(2% 2%, 30% 0, 62% 3%, 98% 0, 100% 18%, 97.5% 34%, 100% 52%, 98% 70%, 99.5% 98%,
    68% 100%, 35% 97%, 1% 100%, 2.5% 80%, 0 63%, 2.5% 45%, 0 24%);
}

.scrap:nth-child(3n) { rotate: 1deg }
.scrap:nth-child(3n + 2) { rotate: 0.3deg }
.scrap:nth-child(odd)::before { scale: -1 1 }
.scrap:hover { translate: 0 -2px }
.twist::before { background: linear-gradient(160deg, #f8d477, #e9ae3f) }

/* A scrap that's on the bill has a red edge and a seal, and is as easy to read as any other. */
.scrap[aria-pressed="true"] {
  filter: drop-shadow(3px 0 #e0424a) drop-shadow(-3px 0 #e0424a) drop-shadow(0 3px #e0424a) drop-shadow(0 -3px #e0424a);
}

.seal {
  position: absolute;
  top: -3px;
  right: -2px;
  display: grid;
  place-items: center;
  width: 20px;
  height: 20px;
  border-radius: 50%;
  background: var(--crimson);
  color: var(--linen);
  font-size: 13px;
}

.phrase { font-size: 19px; line-height: 1.1 }
.twist .phrase { font: 700 16px/1.2 var(--font-heading) }
small { margin-top: 2px; color: #59402e; font-size: 13.5px; font-style: italic; line-height: 1.1 }

@keyframes deal {
  from { opacity: 0; translate: 0 24px }
}

@media (max-width: 640px) {
  .scraps { grid-template: none / 1fr 1fr; grid-auto-flow: row; gap: 8px }
  .scrap { min-height: 56px; padding: 4px 10px }
  .phrase { font-size: 17px }
}

@media (max-width: 380px) {
  .heading-row { flex-wrap: wrap }
  h2 { flex-basis: 100% }
}
