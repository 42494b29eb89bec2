@import "stet/look";

@palette { color: #a81f27; gray: warm }

/* The tent is always dark and the paper is always cream, whatever the device prefers. */
:root {
  color-scheme: light;
  --night: #24101a;
  --backstage: #351a27;
  --paper: #fbf0d5;
  --old-paper: #efdcb2;
  --new-paper: #fffaf0;
  --paper-edge: #c9ab72;
  --linen: #fff8e7;
  --ink: #2e1b16;
  --faded-ink: #6e5240;
  --crimson: #a81f27;
  --brass: #f0be55;
  --dim-brass: #d3b48c;
  --secret: #6fdcc6;
  --secret-deep: #17504c;
  --secret-deepest: #103536;
  --trick-edge: #3f9c8c;
  --trick-face: linear-gradient(150deg, var(--secret-deep), var(--secret-deepest));
  --trick-ink: #e9fbf5;
  --font-sans: "Iowan Old Style", "Palatino Linotype", Palatino, Georgia, "Liberation Serif", serif;
  --font-heading: Superclarendon, Rockwell, "Bookman Old Style", Georgia, "DejaVu Serif", serif;
  --font-size: 17px;
  --radius: 6px;
}

body {
  background: radial-gradient(ellipse at 50% 0, #471a2a, var(--night) 70%) var(--night);
  color: var(--paper);
  min-height: 100dvh;
}

h1, h2, h3, p { margin: 0 }
:focus-visible { outline: 3px solid #3aa0ff; outline-offset: 2px }
[tabindex="-1"]:focus-visible { outline: none }

/* A sheet of paper with a printer's double rule round it. */
.sheet-of-paper {
  background: var(--paper);
  color: var(--ink);
  border-radius: 4px;
  padding: 16px 20px;
  box-shadow: inset 0 0 0 4px var(--paper), inset 0 0 0 6px var(--crimson), inset 0 0 0 8px var(--paper),
    inset 0 0 0 9px #a81f2766, 0 6px 18px #0006;
}

/* What the ringmaster or the pedlar says. */
.speech-bubble {
  padding: 7px 16px;
  border: 2px solid var(--ink);
  border-radius: 18px 18px 18px 2px;
  background: var(--new-paper);
  color: var(--ink);
  font-size: 19px;
  font-style: italic;
  line-height: 1.25;
  box-shadow: 0 3px 0 #0003;
}

/* The pen and the paints that both of them are drawn with. */
.character { stroke: var(--ink); stroke-width: 2.5; stroke-linecap: round; stroke-linejoin: round }
.character .red { fill: #c4272f }
.character .linen { fill: var(--linen) }
.character .black { fill: #2a1c22 }
.character .brass { fill: var(--brass) }
.character .skin { fill: #f2c39a }
.character .nose { fill: #e58a72; stroke-width: 2 }
.character .mouth { fill: #7a1a1e; stroke-width: 2 }
.character .line { fill: none; stroke-width: 3 }

.caption {
  font: 700 12px/1.4 var(--font-heading);
  letter-spacing: 0.12em;
  text-transform: uppercase;
  color: var(--dim-brass);
}

.sheet-of-paper .caption { color: var(--crimson) }

.heading-row {
  display: flex;
  align-items: center;
  justify-content: space-between;
  gap: 12px;
  min-height: 30px;
}

/* The one big button of each phase. */
button.big {
  height: auto;
  padding: 12px 20px;
  border: 2px solid var(--ink);
  border-radius: 8px;
  background: var(--crimson);
  color: var(--linen);
  font: 700 17px/1.2 var(--font-heading);
  box-shadow: 0 3px 0 var(--ink);
}

button.big:hover:enabled { background: #c22a32 }
button.big:active:enabled { translate: 0 2px; box-shadow: 0 1px 0 var(--ink) }
button.big.subdued, button.big.subdued:hover:enabled { background: var(--old-paper); color: var(--ink) }

/* A small outlined button, in the color of the text around it. */
button.quiet {
  border: 1px solid color-mix(in srgb, currentColor 40%, transparent);
  border-radius: 99px;
  background: none;
  box-shadow: none;
  color: inherit;
  font-size: 15px;
  min-height: 30px;
  height: auto;
  padding: 2px 12px;
}

button.quiet:hover:enabled { background: color-mix(in srgb, currentColor 14%, transparent) }

/* The look lets a pressed button keep its colors, but this kind has no background to go with them. */
@media (forced-colors: active) {
  button.quiet { forced-color-adjust: auto }
}

@media (prefers-reduced-motion: reduce) {
  *, ::before, ::after { animation: none !important; transition: none !important }
}
