.street {
  --window: clamp(2.5rem, 9vw, 4.25rem);
  display: flex;
  justify-content: center;
  gap: clamp(2px, 1%, .75rem);
  margin: 0;
  padding: 1.5rem clamp(2px, 1%, 1rem) 0;
  list-style: none;
  border-radius: var(--radius);
  border-bottom: .75rem solid color-mix(in oklab, #4c9a3a 55%, var(--card));
  background: color-mix(in oklab, #4aa3ee 13%, var(--card));
  print-color-adjust: exact;
}
.street.mini { --window: 2.25rem; padding-top: .75rem; border-bottom-width: .4rem; font-size: .85rem }

.house { flex: 1 1 0; min-width: 0; max-width: 9.5rem; margin: 0; text-align: center }
.mini .house { max-width: 5.5rem }

.roof {
  display: grid;
  place-items: end center;
  aspect-ratio: 2.1;
  min-height: 2.1rem;
  width: 100%;
  padding-bottom: 2%;
  font-size: .8em;
  font-weight: 700;
  color: var(--on-paint, white);
  background: var(--paint);
  clip-path: polygon(50% 0, 100% 78%, 100% 100%, 0 100%, 0 78%);
}

.walls {
  display: grid;
  grid-template-columns: minmax(0, 1fr);
  justify-items: center;
  margin-inline: 4%;
  padding: .6em 5%;
  line-height: 1.3;
  background: color-mix(in oklab, var(--paint) 24%, var(--card));
}

.window {
  display: grid;
  place-items: center;
  width: var(--window);
  height: var(--window);
  margin-bottom: .35em;
  border: 2px solid var(--paint);
  border-radius: 50% 50% 12% 12%;
  background: var(--card);
}
.window span { font-size: 1.4em; color: var(--muted-foreground) }
.window :global(svg) { width: 64%; height: 64% }

select { width: 100%; min-width: 0; margin-top: .3rem }

/* Five houses leave no room for the arrows on a smaller screen. */
@media (width < 75rem) {
  select { appearance: none; padding-inline: 0; text-align: center; background-image: none }
}

.line { width: 85%; height: 1.6rem; border-bottom: 1px dashed var(--muted-foreground) }
