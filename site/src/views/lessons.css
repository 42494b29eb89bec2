section { display: flex; flex-direction: column; align-items: center; gap: 10px; padding-top: 6px; text-align: center }
h2 { color: var(--brass); font-size: 20px }
p { font-size: 19px }
.choices { display: grid; grid-template-columns: 1fr 1fr; gap: 12px; width: min(100%, 560px); min-height: 80px }
.held { grid-template-columns: repeat(auto-fit, minmax(170px, 1fr)); width: 100% }

@media (max-width: 350px) {
  .choices { grid-template-columns: 1fr }
}
