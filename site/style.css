@import "stet/look";

@palette { color: #5b46c9; gray: warm }

:root {
  --radius: 12px;
  --font-size: 16px;
  --font-heading: ui-rounded, "Nunito", "Trebuchet MS", var(--font-sans);
}

.with-aside { display: grid; gap: 1.5rem; align-items: start; grid-template-columns: minmax(0, 1fr) }
@media (width >= 60rem) { .with-aside { grid-template-columns: minmax(0, 1fr) 23rem } }
.short-form { max-width: 28rem }

.sign-in { width: 100%; max-width: 24rem; margin-inline: auto }
.signed-out { visibility: hidden }
.sign-in-again { width: 26rem; border: 0; background: none; box-shadow: none }
.sign-in-again[open] { display: grid; gap: 1rem }
.sign-in-again > .row { order: -1 }
.sign-in-again::backdrop { background: var(--background) }
fieldset[name=code] { display: contents }
