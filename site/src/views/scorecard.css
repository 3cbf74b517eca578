.scorecard { width: 33rem; max-width: calc(100vw - 1.5rem) }
.scorecard h2, .scorecard > p { text-align: center }
.scorecard > p { color: var(--muted-foreground) }
.scorecard > .row { justify-content: center }

/* A data table asks for more width than a phone has, so these let its columns shrink to their text. */
.scorecard :global(table) { width: 100%; min-width: 0; table-layout: auto }
.scorecard :global(:is(col, th, td)) { width: auto; min-width: 0; padding-inline: 0.4rem }

.parade { display: flex; justify-content: center; gap: 0.5rem }
.parade :global(svg) { width: 17% }
