textarea { width: 100%; min-height: 2.6rem; font: 1.05rem/1.45 var(--font-book) }
.columns { --gap: 1rem; --column-width: 14rem }
.step-fields { --gap: .5rem }
.step-field { flex: 1; display: grid; grid-template-columns: 1.4rem minmax(0, 1fr) auto; gap: .4rem; align-items: center }
.step-fields :global(li) { padding: 0; border: 0; box-shadow: none }
