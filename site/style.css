@import "stet/look";

@palette { color: #a81f27; gray: warm }

/* The tent is always dark and the paper is always cream, whatever the device prefers. */
:root {
  color-scheme: light;
  --night: #24101a;
  --backstage: #351a27;
  --paper: #fbf0d5;
  --old-paper: #efdcb2;
  --ink: #2e1b16;
  --faded-ink: #6e5240;
  --crimson: #a81f27;
  --brass: #f0be55;
  --dim-brass: #d3b48c;
  --secret: #6fdcc6;
  --font-sans: "Iowan Old Style", "Palatino Linotype", Palatino, Georgia, "Liberation Serif", serif;
  --font-heading: Superclarendon, Rockwell, "Bookman Old Style", Georgia, "DejaVu Serif", serif;
  --font-size: 17px;
  --radius: 6px;
}

body {
  background: radial-gradient(ellipse at 50% 0, #471a2a, var(--night) 70%) var(--night);
  color: var(--paper);
  min-height: 100dvh;
}

h1, h2, h3, p { margin: 0 }
:focus-visible { outline: 3px solid #3aa0ff; outline-offset: 2px }
[tabindex="-1"]:focus-visible { outline: none }

/* A sheet of paper with a printer's double rule round it. */
.sheet-of-paper {
  background: var(--paper);
  color: var(--ink);
  border-radius: 4px;
  padding: 16px 20px;
  box-shadow: inset 0 0 0 4px var(--paper), inset 0 0 0 6px var(--crimson), inset 0 0 0 8px var(--paper),
    inset 0 0 0 9px #a81f2766, 0 6px 18px #0006;
}

.caption {
  font: 700 12px/1.4 var(--font-heading);
  letter-spacing: 0.12em;
  text-transform: uppercase;
  color: var(--dim-brass);
}

.sheet-of-paper .caption { color: var(--crimson) }

.heading-row {
  display: flex;
  align-items: center;
  justify-content: space-between;
  gap: 12px;
  min-height: 30px;
}

/* The one big button of each phase. */
button.big {
  height: auto;
  padding: 12px 20px;
  border: 2px solid var(--ink);
  border-radius: 8px;
  background: var(--crimson);
  color: #fff8e7;
  font: 700 17px/1.2 var(--font-heading);
  box-shadow: 0 3px 0 var(--ink);
}

button.big:hover:enabled { background: #c22a32 }
button.big:active:enabled { translate: 0 2px; box-shadow: 0 1px 0 var(--ink) }
button.big.subdued, button.big.subdued:hover:enabled { background: var(--old-paper); color: var(--ink) }

/* A small outlined button, in the color of the text around it. */
button.quiet {
  border: 1px solid color-mix(in srgb, currentColor 40%, transparent);
  border-radius: 99px;
  background: none;
  box-shadow: none;
  color: inherit;
  font-size: 15px;
  min-height: 30px;
  height: auto;
  padding: 2px 12px;
}

button.quiet:hover:enabled { background: color-mix(in srgb, currentColor 14%, transparent) }

/* The look lets a pressed button keep its colors, but this kind has no background to go with them. */
@media (forced-colors: active) {
  button.quiet { forced-color-adjust: auto }
}

@media (prefers-reduced-motion: reduce) {
  *, ::before, ::after { animation: none !important; transition: none !important }
}
