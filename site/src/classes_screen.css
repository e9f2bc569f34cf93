.cards { display: grid; grid-template-columns: repeat(auto-fill, minmax(min(100%, 20rem), 1fr)); gap: 1rem; padding: 0; list-style: none }
.cards > li { position: relative; margin: 0 }
.cards > li:hover { border-color: var(--primary) }
.cards .class-tag::after { content: ""; position: absolute; inset: 0 }

.ruler { display: grid; grid-template-columns: repeat(auto-fill, minmax(2rem, 1fr)); gap: 3px; font: 700 .95rem/1.9rem var(--font-heading); text-align: center }
.ruler span { border: 1px dashed var(--input); color: var(--muted-foreground) }
.ruler .taught { border: 1px solid transparent; background: var(--primary); color: var(--primary-foreground) }
.ruler .behind { background: var(--red-wash); color: var(--red); border-color: var(--red); box-shadow: inset 3px 0 var(--red) }
