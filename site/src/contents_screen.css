.contents { list-style: none; padding: .5rem 0 }

li {
  position: relative;
  display: grid;
  grid-template-columns: 3rem minmax(0, 1fr) auto;
  gap: .15rem 1rem;
  align-items: baseline;
  margin: 0;
  padding: .9rem 1.75rem;
}

p { margin: 0 }
li + li { border-top: 1px dotted var(--input) }
li:hover { background: var(--muted) }
.numeral { grid-row: span 2; align-self: start; font-size: 2.1rem }
a + span, small { justify-self: end }
li a { font: 700 1.25rem var(--font-heading); color: inherit; text-decoration: none }
li a::after { content: ""; position: absolute; inset: 0 }

@media (width < 40rem) {
  li { grid-template-columns: 2rem minmax(0, 1fr) auto; padding-inline: 1rem; column-gap: .5rem }
  p { grid-column: span 2 }
  small { grid-column: 2 / span 2; justify-self: start }
}
