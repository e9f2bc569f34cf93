@import "stet/look";

/* A workshop manual: a green cloth cover, cream paper, black ink, and red kept for corrections. */
@palette { color: #24513f; gray: warm }

:root {
  --radius: 3px;
  --font-size: 15px;
  --font-heading: "Avenir Next Condensed", Bahnschrift, "Roboto Condensed", "Arial Narrow", "Liberation Sans Narrow", sans-serif-condensed, sans-serif;
  --font-book: Charter, "Bitstream Charter", "Sitka Text", Cambria, Georgia, serif;
  --background: light-dark(#f6f1e5, #171512);
  --card: light-dark(#fffdf8, #211e1a);
  --muted: light-dark(#f3eee1, #2b2722);
  --secondary: light-dark(#efe8d6, #2f2a25);
  --border: light-dark(#e0d8c3, #38332c);
  --primary-text: light-dark(#2b624b, #8fc7ac);
  --cloth: #1c3b2f;
  --brass: #e9c46a;
  --red: light-dark(#b3261e, #ff958a);
  --red-wash: light-dark(#fceeea, #38211d);
  --green: light-dark(#1f6b43, #84d1a3);
}

h1, h2, h3 { font-family: var(--font-heading); font-weight: 700; letter-spacing: 0 }
h1 { font-size: 2.25rem; line-height: 1.1 }
h2 { font-size: 1.35rem }
h3 { font-size: 1.15rem }
main { overflow-wrap: break-word }

/* ## The frame */

.shell > header { background: var(--card); border-top: 5px solid var(--cloth) }
.brand { font: 700 1.1rem var(--font-heading); letter-spacing: .04em; text-transform: uppercase }

.list > li { align-items: center; column-gap: .85rem }
.list small { white-space: normal }
.card.stack { --gap: .75rem }
form > :is(h1, h2, p) { margin-block: 0 }
.back { display: inline-flex; gap: .4rem; align-items: center; color: var(--muted-foreground); font-weight: 500; text-decoration: none }
.back:hover { color: var(--foreground) }
.toolbar > .back { margin-inline-end: auto }
@media print { .shell > header, .toolbar, aside { display: none } }

.with-aside { display: grid; gap: 1.5rem; grid-template-columns: minmax(0, 1fr); align-items: start }
@media screen and (width >= 60rem) { .with-aside { grid-template-columns: minmax(0, 1fr) var(--aside, 21rem) } }

/* ## The manual's type */

.paper { background: var(--card); border: 1px solid var(--border); border-radius: var(--radius); box-shadow: 0 1px 2px #0000000f }
.eyebrow { font: 700 .85rem var(--font-heading); letter-spacing: .12em; text-transform: uppercase; color: var(--muted-foreground) }
.numeral { font: 700 1.25rem/1 var(--font-heading); color: var(--primary-text) }

.rev {
  display: inline-block;
  padding: .1rem .4rem;
  border: 1.5px solid;
  border-radius: 2px;
  font: 700 .8rem/1.2 var(--font-heading);
  letter-spacing: .06em;
  text-transform: uppercase;
  white-space: nowrap;
}

.red { color: var(--red) }
.green { color: var(--green) }
.standing { display: inline-flex; gap: .25rem; align-items: center; font-weight: 600; text-decoration: none; white-space: nowrap }
.standing svg { width: 1em; height: 1em }
.lesson-link { display: inline-flex; gap: .5rem; align-items: baseline; color: inherit; font-weight: 600; text-decoration: none }
.lesson-link:hover { color: var(--primary-text) }
.lesson-link .numeral { flex: none; min-width: 1.2rem }

.class-tag {
  flex: none;
  min-width: 2.75rem;
  max-width: 8rem;
  padding: .2rem .4rem;
  background: var(--muted);
  color: var(--foreground);
  font: 700 1.25rem/1.3 var(--font-heading);
  text-align: center;
  text-decoration: none;
}

.tally { min-width: 1.25rem; padding-inline: .3rem; border-radius: 1rem; background: var(--red); color: var(--card); font-size: .75rem; font-weight: 700; line-height: 1.25rem; text-align: center }

/* ## The register */

.register { --row-background: var(--card); margin-inline: 0; padding: 0 }
.register :is(th, td) { padding: .5rem .8rem }
.register table { table-layout: auto }
.register .lesson-link { max-width: 16rem }
.register td { height: 3.7rem }
.register th:nth-child(2) { width: 5rem }
.register :is(th, td) + :is(th, td) { border-inline-start: 1px solid var(--border) }
.register thead th { border-bottom: 2px solid var(--foreground); background: var(--card); text-align: start; vertical-align: bottom }
.register thead a { font: 700 1.35rem var(--font-heading); color: var(--foreground); text-decoration: none }
.register thead a:hover { text-decoration: underline }
.register thead small { display: block; font-weight: 400 }
.register td:has(.is-behind) { background: var(--red-wash); box-shadow: inset 4px 0 var(--red) }

.distribution li { display: grid; grid-template-columns: auto minmax(0, 1fr) 6.5rem; font-size: .85rem }
.class-lessons > li { display: grid; grid-template-columns: minmax(0, 1fr) 7rem 2rem }

/* A day that has its year goes under the revision, since these columns are too narrow for both. */
:is(.distribution, .class-lessons) .pin { white-space: normal }

/* ## Revisions and corrections, each with a bar down its edge */

.entries { display: grid; grid-template-columns: minmax(0, 1fr); gap: 1rem; padding: 0; list-style: none }
.entry { display: grid; grid-template-columns: minmax(0, 1fr); gap: .7rem; align-content: start; padding: 1.1rem 1.4rem; border-inline-start: 5px solid var(--foreground) }
.entries > li { margin: 0 }
.entry.is-correction { border-inline-start-color: var(--red) }
.entry > .stack { --gap: .7rem; align-content: start }
.to-go-over { gap: 0; padding-bottom: .4rem }
.to-go-over .note { max-width: none; font-size: 1.05rem }

@media (width >= 60rem) {
  .entry:has(> .affected) { grid-template-columns: minmax(0, 1fr) 27rem; column-gap: 1.5rem }
  .affected { padding-inline-start: 1.5rem; border-inline-start: 1px dotted var(--input) }
}

.note { margin-bottom: 0; font: 1.1rem/1.45 var(--font-book) }
.flagged, .reason { margin-block: 0; overflow-wrap: anywhere }
.reason { font-family: var(--font-book); font-size: 1.05rem }
.assessments { padding-inline: .9rem; background: var(--muted) }
.forecast { min-height: 3em; font-weight: 600 }
.forecast p { margin-block: 0 }
.let-off, .since { font-weight: 600 }
.changes { font: 1rem/1.55 var(--font-book) }
.changes .prose-toolbar { display: none }
.changes .prose-label { margin-inline-end: .3rem; font: 700 .85rem var(--font-heading); letter-spacing: .06em; text-transform: uppercase }

/* ## Forms */

form.with-aside { --aside: 24rem; max-width: none; grid-template-rows: auto 1fr }

/* The button stays in reach of a long plan, where the window is tall enough for it. */
@media (width >= 60rem) and (height >= 45rem) {
  form.with-aside:not(:has(> .form-error)) > aside { position: sticky; top: 4.5rem }
}

/* This leaves room for a refusal just under the button that was pressed. */
form.with-aside > :first-child { grid-row: span 2 }

dialog.roomy { width: 36rem; max-width: calc(100vw - 2rem); text-align: start; white-space: normal }
.class-settings form { display: grid; grid-template-columns: minmax(0, 1fr) 6.5rem; gap: .5rem; align-items: start }
.class-settings form > button { width: 100% }
.class-settings .form-error { grid-column: 1 / -1 }
.sample { margin-inline: auto }
.outdated { --gap: .7rem; padding: 1.25rem; border: 2px solid var(--brass); background: color-mix(in srgb, var(--brass) 18%, var(--card)) }
.choices { display: grid; gap: .4rem; padding: 0; border: 0 }
.choices label { display: flex; gap: .7rem; align-items: center; width: 100%; padding: .55rem .75rem; border: 1px solid var(--border); border-radius: var(--radius); font-weight: 500 }
.choices label:has(:checked) { border-color: var(--primary); background: var(--muted) }
.choices label:has([value=correction]:checked) { border-color: var(--red); background: var(--red-wash) }
.wrong-since { max-height: 24rem; overflow-y: auto; overflow-wrap: anywhere }
.choices label:has(:disabled) { opacity: .55 }
.choices small { display: block; color: var(--muted-foreground); font-weight: 400 }

/* ## Signing in */

.cover { display: grid; grid-template-columns: repeat(auto-fit, minmax(min(100%, 24rem), 1fr)); min-height: 100dvh }
.cover > header { display: grid; gap: 1.25rem; align-content: center; padding: clamp(2rem, 6vw, 5rem); background: var(--cloth); color: #f6f1e5; font-size: 1.1rem }
.cover > header p { margin: 0 }
.cover > header .eyebrow { color: var(--brass) }
.cover > div { width: min(100%, 27rem); margin: auto; padding: 1.5rem }

.cover-title {
  max-width: 8em;
  padding-inline-start: .35em;
  border-inline-start: .12em solid var(--brass);
  font: 700 clamp(2.4rem, 5.2vw, 4.5rem)/1 var(--font-heading);
  text-transform: uppercase;
}

.sign-in { width: 100%; max-width: 24rem; margin-inline: auto }
.signed-out { visibility: hidden }
.sign-in-again { width: 26rem; border: 0; background: none; box-shadow: none }
.sign-in-again[open] { display: grid; gap: 1rem }
.sign-in-again > .row { order: -1 }
.sign-in-again::backdrop { background: var(--background) }
.account-forms { max-width: 50rem; align-items: start }

/* ## Tablets and phones */

@media (48rem <= width < 64rem) { .brand span { display: none } }

@media (width < 48rem) {
  .shell nav a:has(.tally) { position: relative }
  .tally { position: absolute; top: .15rem; inset-inline-start: calc(50% + .5rem) }
}

@media (width < 40rem) {
  .register :is(th, td):nth-child(2) { display: none }
  .register :is(th, td) { padding-inline: .5rem }
  .register .lesson-link { width: 7rem; gap: .1rem; font-size: .85rem }
  [role=tablist] { flex-wrap: wrap; row-gap: 0 }
  .entry { padding-inline: .9rem }
  .to-go-over .list > li { display: grid; grid-template-columns: auto minmax(0, 1fr); row-gap: .5rem; align-items: start }
  .to-go-over .list > li > button { grid-column: 2; justify-self: start }
}
