.riding { grid-area: riding }
.riding :global([role=tablist]) { margin: 0; gap: 0.6rem }
.riding :global([role=tab]) { gap: 0.2rem }
.riding :global([role=tabpanel]) { margin: 0; padding: 0 }
.riding label { font-size: 0.85rem }

.swatch { display: inline-block; width: 0.8rem; height: 0.8rem; border: 3px solid; border-radius: 50% }
.swatch.inner { color: #8a6fe0 }
.swatch.middle { color: #35a3ad }
.swatch.outer { color: #cf4f80 }

/* On a phone this picture gives way, so that both can be seen. style.css works out its size. */
@media (width < 44rem) {
  :global(.fair:not(.low)) .riding :global([role=tabpanel]) { width: min(100%, var(--second-picture)); margin-inline: auto }
}

:global(.low) .riding :global([role=tab]) { min-height: 0; font-size: 0.8rem; line-height: 1.9rem }
:global(.low) .riding label { font-size: 0.8rem }
