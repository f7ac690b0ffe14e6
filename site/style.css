@import "stet/look";

@palette { color: #5b46c9; gray: warm }

:root {
  --radius: 12px;
  --font-size: 16px;
  --font-heading: ui-rounded, "Nunito", "Trebuchet MS", var(--font-sans);
}

.paint-red { --paint: #c8392f }
.paint-yellow { --paint: #f2c234; --on-paint: #3d2f00 }
.paint-green { --paint: #2b7f45 }
.paint-blue { --paint: #2a6bc9 }
.paint-purple { --paint: #8348bd }

h1, h2, h3 { overflow-wrap: anywhere }
article.card > * { margin-block: 0 }
.card > details { border: 0; padding-block: 0 }
.card > details > summary { padding-block: .25rem }
.full-width { max-width: none }
@media print { .screen-only { display: none } }

/* A bench has a puzzle's clues beside its street. */
.with-aside, .bench { display: grid; gap: 1.25rem; align-items: start; grid-template-columns: minmax(0, 1fr) }
@media (width >= 60rem) {
  .with-aside { grid-template-columns: minmax(0, 1fr) 23rem }
  .bench { grid-template-columns: minmax(0, 2fr) minmax(0, 3fr) }
}
@media (width < 40rem) { .bench .card { padding-inline: .6rem } }

.cards { display: grid; gap: 1rem; align-items: start; grid-template-columns: repeat(auto-fill, minmax(min(20rem, 100%), 1fr)) }
.cards header { flex-wrap: nowrap; align-items: start }
.cards header .badge { flex: none }
.cards hgroup p { font-size: .875rem }
.book-page, .book-answer { break-inside: avoid }
:is(.book-page, .book-answer) hgroup { overflow-wrap: anywhere }
@media print { .book-answers { break-before: page; margin-top: 0; padding-top: 0; border-top: 0 } }
.story { max-width: 46rem; font-size: 1.05rem; white-space: pre-line; overflow-wrap: anywhere }

.clues { display: grid; gap: .6rem; margin: 0; padding: 0; list-style: none; counter-reset: clue }
.clues > li { display: flex; align-items: center; gap: .6rem; margin: 0; counter-increment: clue }
.clues > li > span:first-of-type { flex: 1 }
.clues > li::before {
  content: counter(clue);
  flex: none;
  display: grid;
  place-items: center;
  width: 1.6rem;
  height: 1.6rem;
  border-radius: 50%;
  font-size: .8rem;
  font-weight: 700;
  color: var(--primary-text);
  background: color-mix(in oklab, var(--primary) 12%, var(--card));
}

.shelves { flex-wrap: wrap; row-gap: 0 }
.short-form { max-width: 28rem }

.porch { max-width: 28rem; margin-inline: auto; padding: clamp(1.5rem, 7vh, 4rem) 1rem }
.sign-in { width: 100%; max-width: 24rem; margin-inline: auto }
.signed-out { visibility: hidden }
.sign-in-again { width: 26rem; border: 0; background: none; box-shadow: none }
.sign-in-again[open] { display: grid; gap: 1rem }
.sign-in-again > .row { order: -1 }
.sign-in-again::backdrop { background: var(--background) }
