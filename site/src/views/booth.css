.booth { grid-area: booth; display: flex; flex-direction: column; gap: 0.7rem; padding-top: 0.4rem }
.booth p { margin: 0 }

.dock { display: grid }
.dock p { display: none }
.go { min-height: 2.9rem; font-size: 1.05rem; font-weight: 700 }

.barker { display: grid; gap: 0.5rem; align-content: start; min-height: 11.5rem; padding: 0.85rem 1rem; border: 1px solid var(--border); border-radius: var(--radius); background: var(--card) }
.barker h2 { color: var(--gold); font-size: 1.05rem }
.barker p { color: var(--muted-foreground); font-size: 0.9rem; line-height: 1.4 }
.barker .brass { color: var(--gold) }
.barker .pole { color: #ff8791 }
.receipt li:last-child { margin-top: 0.2rem; padding-top: 0.2rem; border-top: 1px dashed var(--border) }

.replays { display: grid; gap: 0.4rem }
.key { color: var(--muted-foreground); font-size: 0.8rem; line-height: 1.35 }
.teller { display: grid; gap: 0.25rem; color: var(--muted-foreground); font-size: 0.8rem; text-align: center }

@media (width < 62rem) {
  .booth { width: min(100%, 30rem); margin-inline: auto }
}

@media (width < 44rem) {
  .go { min-height: 2.6rem; font-size: 0.95rem }
  .barker { min-height: 0 }

  /* A phone keeps the button and the headline at the foot of the window. */
  :global(.fair:not(.low)) .dock { position: fixed; z-index: 1; inset: auto 0 0; grid-template-columns: 1fr auto; align-items: center; gap: 0.5rem; padding: 0.4rem 0.75rem; border-top: 1px solid var(--border); background: var(--card) }
  :global(.fair:not(.low)) .dock p { display: block; color: var(--gold); font-size: 0.9rem; font-weight: 700 }
}

/* The low layout keeps the button and the words beside the pictures, and puts the rest under them. */
:global(.low) .booth { display: contents }
:global(.low) .booth > :global(*) { grid-column: 1 / -1; width: min(100%, 30rem); margin: 0.5rem auto 0 }
:global(.low) .booth > .dock { grid-area: dock; grid-template-columns: 100% }
:global(.low) .booth > .barker { grid-area: barker; min-height: 0; padding: 0.5rem }
:global(.low) .booth > :is(.teller, .replays) { grid-area: offer; align-content: start }
:global(.low) .booth button { padding-inline: 0.45rem; line-height: 1.1; white-space: normal }
:global(.low) .go { font-size: 0.9rem }
:global(.low) .barker h2 { font-size: 0.9rem }
:global(.low) .barker :is(p, .receipt) { font-size: 0.8rem; line-height: 1.3 }
