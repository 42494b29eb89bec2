svg {
  position: absolute;
  bottom: 2px;
  left: 1.5%;
  width: min(21%, var(--stage-height) * 0.62);
  aspect-ratio: 190 / 270;
  overflow: visible;
}

/* The other paints are those of .character, in style.css. */
.shadow { fill: #0004; stroke: none }
.cane { stroke-width: 4 }
.lens { fill: #fff5; stroke: #a87410 }
.chain { fill: none; stroke: #a87410; stroke-width: 1.5 }

.hat, .monocle, .flourish { transition: 300ms cubic-bezier(0.3, 1.6, 0.6, 1) }
.hat { transform-origin: 85px 60px }
.flourish { transform-origin: 114px 134px }
.astonished .hat { translate: 0 -13px; rotate: -9deg }
.astonished .monocle { translate: 17px 22px }
.scornful .flourish { rotate: 22deg }

.speech { position: absolute; top: calc(var(--stage-height) * 0.4 - 74px); left: 22%; max-width: 74% }

.speech::before {
  content: "";
  position: absolute;
  bottom: 6px;
  left: -8px;
  width: 13px;
  height: 13px;
  border: solid var(--ink);
  border-width: 0 0 2px 2px;
  background: inherit;
  rotate: 45deg;
}

/* A phone has no room for him in the ring, so he looks on from a medallion. */
@media (max-width: 640px) {
  svg {
    inset: 20px auto auto 6px;
    width: 78px;
    aspect-ratio: 1;
    overflow: hidden;
    border: 2px solid var(--ink);
    border-radius: 50%;
    background: var(--old-paper);
  }

  .speech { top: 26px; left: 90px; max-width: calc(100% - 96px); padding: 6px 10px; font-size: 16px }
}
