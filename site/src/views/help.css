.help { width: min(600px, 100vw - 16px); max-width: none; padding: 26px 28px; border: 0; font-size: 18px; line-height: 1.35 }
h2 { color: var(--crimson); font-size: 26px; text-align: center }
ol { display: grid; gap: 10px; margin: 14px 0; padding-left: 24px }
li { margin: 0 }
b, li::marker { color: var(--crimson); font-weight: 700 }
p { font-style: italic; text-align: center }
button { display: block; margin: 14px auto 0 }
