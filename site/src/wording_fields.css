.composer { display: flex; flex-wrap: wrap; gap: .5rem; padding: .75rem; border-radius: var(--radius); background: var(--muted) }
.composer select { flex: 1 1 auto; width: auto; background-color: var(--card) }
.composer .row { flex-basis: 100% }
.composer button { border: 1px solid var(--primary); color: var(--primary-text); background: var(--card) }
