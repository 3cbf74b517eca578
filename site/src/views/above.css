.above { grid-area: above }
.above > header p { color: var(--muted-foreground) }

.board { position: relative }
.board :global(canvas) { cursor: crosshair; touch-action: none }
.hint { position: absolute; margin: 0; top: 95.6%; left: 50%; color: var(--gold); font-size: 0.85rem; font-weight: 700; white-space: nowrap; pointer-events: none; translate: 0 -50% }
.hint span { margin-left: 1.6rem; padding: 0.2rem 0.6rem; border-radius: 1rem; color: #1a0f24; background: var(--gold) }
.hint::before { content: ""; position: absolute; top: 50%; width: 2.2rem; height: 2.2rem; border: 2px solid; border-radius: 50%; translate: -50% -50% }

@media (prefers-reduced-motion: no-preference) {
  .hint::before { animation: beckon 1.5s ease-out infinite }
}

@keyframes beckon {
  from { scale: 0.6 }
  to { scale: 1.4; opacity: 0 }
}

:global(.low) .above > header p { min-height: 0; font-size: 0.8rem; line-height: 1.9rem }
:global(.low) .above > footer button { gap: 0.2rem; padding-inline: 0.3rem }
:global(.low) .hint { font-size: 0.7rem }
:global(.low) .hint span { margin-left: 0.9rem; padding: 0.1rem 0.35rem }
