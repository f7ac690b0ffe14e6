.puzzles { display: grid; gap: 1rem; grid-template-columns: repeat(auto-fill, minmax(min(17rem, 100%), 1fr)) }

.puzzle { position: relative; display: flex; flex-direction: column; gap: .25rem; overflow-wrap: anywhere }
.puzzle:hover { border-color: var(--primary) }
.puzzle a { color: inherit; text-decoration: none }
.puzzle a::after { content: ""; position: absolute; inset: 0 }
.puzzle p { font-size: .875rem }
.puzzle footer { justify-content: start; margin-top: auto; padding-top: .75rem }

.puzzle .pets {
  display: flex;
  justify-content: center;
  gap: .75rem;
  margin-bottom: .75rem;
  padding: 1.1rem .5rem;
  border-radius: var(--radius);
  color: color-mix(in oklab, var(--paint) 55%, var(--foreground));
  background: color-mix(in oklab, var(--paint) 18%, var(--card));
}
.pets :global(svg) { width: 2rem; height: 2rem }

section { margin-top: 2.5rem; padding-top: 1.25rem; border-top: 1px solid var(--border) }
.steps { display: grid; gap: 1.25rem; grid-template-columns: repeat(auto-fit, minmax(9.5rem, 1fr)) }
.steps dt { display: flex; align-items: center; gap: .5rem; font-weight: 600; color: var(--primary-text) }
.steps dd { margin: .25rem 0 0; font-size: .875rem; color: var(--muted-foreground) }
