.marquee {
  grid-area: marquee;
  display: flex;
  flex-wrap: wrap;
  align-items: center;
  gap: 0.25rem 1.75rem;
  padding-bottom: 1.1rem;
  background: radial-gradient(circle, #ffe6a8 1.5px, #ffc93c33 2.5px, transparent 5px) left bottom / 22px 10px round no-repeat;
}

h1 { margin: 0; margin-inline-end: auto; font-family: var(--font-heading); color: var(--gold); font-size: 1.75rem; letter-spacing: 0; text-shadow: 0 0 1.2rem #ff9d3c66 }
h1 small { color: var(--foreground); font-size: 0.62em; font-style: italic; font-weight: 400 }
#grip { flex: 1 1 8.5rem; margin: 0; color: var(--gold); font-size: 0.85rem; font-weight: 700; line-height: 1.25; text-align: end }
.marquee dl { display: flex; gap: 1.75rem; margin: 0 }
.marquee dt { color: var(--muted-foreground); font-size: 0.68rem; letter-spacing: 0.1em; text-transform: uppercase }
.marquee dd { margin: 0; font-size: 1.1rem; font-weight: 700; font-variant-numeric: tabular-nums; line-height: 1.2 }
.tickets { display: flex; gap: 0.2rem; color: var(--gold) }
.tickets .spent { opacity: 0.22 }

/* In a narrow window the title and the gripping rings each get a row. */
@media (width < 44rem) {
  .marquee { justify-content: space-between; column-gap: 0.5rem; padding-bottom: 0.8rem }
  h1 { width: 100%; font-size: 1.35rem }
  #grip { order: 1; flex-basis: 100%; text-align: start }
  .marquee dl { gap: 1rem }
}

/* In the low layout the marquee has a fixed height, so the title is cut short and never wraps. */
:global(.low) .marquee { display: grid; grid-template: "title score buttons" "grip score buttons" / minmax(0, 1fr) auto auto; gap: 0 0.75rem; padding: 0.2rem 0 0.55rem }
:global(.low) h1 { overflow: hidden; font-size: clamp(0.85rem, 2.4vw, 1.15rem); white-space: nowrap; text-overflow: ellipsis; text-shadow: none }
:global(.low) #grip { grid-area: grip; font-size: 0.7rem; line-height: 1; text-align: start }
:global(.low) .marquee dl { grid-area: score; gap: 0.6rem }
:global(.low) .marquee dt { font-size: 0.6rem }
:global(.low) .marquee dd { font-size: 0.9rem }
:global(.low) .marquee .row { grid-area: buttons; gap: 0.25rem }
