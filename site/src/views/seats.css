.seats { margin: 0; padding: 0; list-style: none }
li { display: flex; align-items: center; gap: 0.6rem; margin: 0; padding: 0.2rem 0.25rem; font-size: 0.85rem }
li + li { border-top: 1px solid var(--border) }
li > span { margin-inline-start: auto; font-variant-numeric: tabular-nums }
.taken { color: var(--foreground) }
li svg { width: 2.25rem }
