.sheet { --margin: 5rem; padding: 1.75rem 2.75rem 1.5rem var(--margin); font: 1.1rem/1.55 var(--font-book) }
header { display: flex; gap: 1rem; justify-content: space-between; align-items: center; margin-bottom: 1.5rem; padding-bottom: .6rem; border-bottom: 3px double var(--foreground) }
header p, footer p { max-width: none; margin-bottom: 0 }
footer { margin-top: 2rem; padding-top: .6rem; border-top: 1px solid var(--foreground); font: .85rem/1.4 var(--font-sans); color: var(--muted-foreground) }

h1 { display: flex; gap: .9rem; align-items: center; font-size: 2.4rem; overflow-wrap: anywhere }
h1 .numeral { flex: none; display: grid; place-items: center; min-width: 3.1rem; height: 3.1rem; background: var(--primary); color: var(--primary-foreground); font-size: 2.1rem; print-color-adjust: exact }
h2 { margin-top: 1.6rem; font-size: 1.05rem; letter-spacing: .1em; text-transform: uppercase }

.passage { position: relative; margin-top: .8rem }
.passage p { white-space: pre-line }
.aim { font-size: 1.2rem; font-style: italic }
.tools { columns: 13rem 2; column-gap: 2.5rem; margin: 0; padding-inline-start: 1.1rem; list-style: square }
.tools li { margin: 0; break-inside: avoid }
.steps { padding: 0; list-style: none }
.step { display: grid; grid-template-columns: 2.9rem minmax(0, 1fr); align-items: baseline }
.step b { font-family: var(--font-heading) }

.removed { padding-inline-start: 2.9rem; color: var(--muted-foreground); font-size: .95rem }
.key { margin-top: .3rem }

.bar {
  position: absolute;
  inset-block: .1rem;
  inset-inline-end: calc(100% + var(--margin) / 5);
  display: flex;
  gap: .2rem;
  padding-inline-end: .4rem;
  border-inline-end: 4px solid;
  font: 700 .9rem/1.5rem var(--font-heading);
}

.bar :global(svg) { width: .8rem; height: 1.5rem; fill: currentColor }

.passage:has(.caution) { margin-top: 1.5rem }
.caution { border: 2px solid var(--foreground) }
.caution strong { display: flex; gap: .5rem; align-items: center; padding: .2rem .9rem; background: var(--brass); color: #1c1917; font: 700 1rem/1.5 var(--font-heading); letter-spacing: .12em; text-transform: uppercase }
.caution p { padding: .6rem .9rem }

@media (width < 40rem) {
  .sheet { --margin: 3.1rem; padding-inline-end: 1rem; font-size: 1.05rem }
  h1 { font-size: 1.7rem }
}

@media print { .sheet { border: 0; box-shadow: none } }
