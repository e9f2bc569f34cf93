.mark { display: grid; gap: .2rem; justify-items: start; font-size: .85rem; white-space: nowrap }
.pin { color: inherit; text-decoration: none }
.day { white-space: nowrap }
.pin:hover { text-decoration: underline }
button { border: 1px dashed var(--input); background: none; color: var(--primary-text) }
button:hover { border-style: solid; background: var(--muted) }
