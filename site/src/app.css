.tent { max-width: 1280px; margin: auto; padding: 10px 20px 20px; background: none; color: var(--paper) }
h1 { color: var(--brass); font-size: 22px; line-height: 1.1 }
main { display: grid; grid-template-columns: minmax(0, 1fr) 330px; gap: 18px; margin-top: 10px }
.ring, aside { display: flex; flex-direction: column; gap: 12px }

@media (max-width: 1000px) {
  .tent { padding-inline: 10px }
  main { grid-template-columns: minmax(0, 1fr) }
}
