.pad { display: flex; justify-content: center; gap: clamp(2px, 1%, .75rem); margin-top: .75rem }
.pad > div { flex: 1 1 0; display: grid; min-width: 0; max-width: 9.5rem; overflow: hidden; border: 1px solid var(--border); border-radius: 8px }
strong { padding: .15rem; text-align: center; font-size: .8rem; color: var(--on-paint, white); background: var(--paint) }
hr { margin: .25rem .5rem }
button { padding-inline: 0; border-radius: 0; outline-offset: -2px }
button[aria-pressed=true] { text-decoration: line-through 2px var(--destructive); color: var(--muted-foreground); background: var(--muted) }
