.help { width: 52rem; max-width: calc(100vw - 1.5rem) }
.help .columns > ol { flex: 3 1 22rem }
.help .columns > div { flex: 2 1 14rem }
.help :global(dl > *) { padding-block: 0.15rem }
.help ol { display: grid; gap: 0.8rem; align-content: start; margin: 0; padding-left: 1.2rem; color: var(--muted-foreground) }
.help h3 { margin: 0 0 0.3rem; font-size: 0.95rem }
.help .receipt { margin-bottom: 1rem }
.help p, .help :global(dl) { color: var(--muted-foreground); font-size: 0.85rem }
