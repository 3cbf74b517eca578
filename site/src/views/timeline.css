.timeline { grid-area: timeline; display: grid; grid-template-columns: 3.5rem 1fr auto; gap: 1rem; align-items: center; align-self: start }
.timeline > p { display: grid; color: var(--muted-foreground); font-size: 0.8rem; line-height: 1.25 }
.timeline b { font-size: 1.05rem; white-space: nowrap }

input { display: block; width: 100%; height: 1.25rem; min-height: 0; margin: 0 }
input[aria-disabled=true] { pointer-events: none }

/* The margin is half of the slider's thumb, so that a pin lines up with the thumb's middle. */
.pins { position: relative; height: 1.5rem; margin-inline: 0.5rem }
.pins span { position: absolute; display: flex; flex-direction: column; align-items: center; translate: -50%; font-size: 0.75rem; font-weight: 700; line-height: 1rem }
.pins span::after { content: ""; height: 0.5rem; border-left: 2px solid }
.pins.below span { flex-direction: column-reverse }
