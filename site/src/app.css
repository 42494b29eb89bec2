.tent { max-width: 1280px; margin: auto; padding: 10px 20px 20px; background: none; color: var(--paper) }
header { display: flex; flex-wrap: wrap; align-items: center; gap: 8px 18px }
h1 { color: var(--brass); font-size: 23px; line-height: 1.05; text-shadow: 0 2px 0 var(--crimson) }
h1 small { display: block; color: var(--paper); font-size: 13px; letter-spacing: 0.3em; text-shadow: none; text-transform: uppercase }
.tools { display: flex; gap: 6px }
.route { flex: auto }
main { display: grid; grid-template-columns: minmax(0, 1fr) 330px; gap: 18px; margin-top: 10px }
.ring, aside { display: flex; flex-direction: column; gap: 12px }
.after-the-show { transition: opacity 300ms }
.after-the-show[inert] { opacity: 0 }

/* It sticks to the top, since a reload can leave the page scrolled down. */
.lost-save {
  position: sticky;
  top: 0;
  z-index: 2;
  margin-bottom: 10px;
  padding: 6px 14px;
  border: 2px solid var(--crimson);
  border-radius: var(--radius);
  background: var(--paper);
  color: var(--ink);
  line-height: 1.25;
  text-align: center;
  text-wrap: balance;
}

/* Where room is short, the buttons' words are left to screen readers. */
@media (max-width: 1180px) {
  main { grid-template-columns: minmax(0, 1fr) 280px }
  .tools button { min-height: 40px; padding-inline: 11px }
  .tools span { position: absolute; clip-path: inset(50%); width: 1px; overflow: hidden }
}

@media (max-width: 1000px) {
  .tent { padding-inline: 10px }
  header { justify-content: space-between; column-gap: 8px }
  .route { flex-basis: 100%; order: 1 }
  main { grid-template-columns: minmax(0, 1fr) }
  aside { display: grid; grid-template-columns: repeat(auto-fit, minmax(min(290px, 100%), 1fr)) }
}

@media (max-width: 640px) {
  h1 { font-size: 20px }
}
