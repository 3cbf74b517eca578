@import "stet/look";

@palette { color: #ffc93c }

/* It's always night at the fair, whatever the device prefers. */
:root:has(.dark), .dark {
  color-scheme: dark;
  --background: #170d21;
  --foreground: #fff6e0;
  --card: #251633;
  --popover: #251633;
  --muted: #33204a;
  --accent: #33204a;
  --secondary: #33204a;
  --muted-foreground: #c2b0cf;
  --border: #46305c;
  --gold: #ffc93c;
  --radius: 0.7rem;
  --font-heading: "Iowan Old Style", Palatino, Georgia, "DejaVu Serif", serif;
}

body { min-height: 100dvh; background: radial-gradient(ellipse at 40% 45%, #2c1640, #130a1c 75%) }

.fair {
  /* The pictures are as large as they can be without pushing the controls off the screen. */
  --picture: max(20rem, 100dvh - 16rem);
  display: grid;
  grid-template:
    "marquee  marquee  marquee" auto
    "above    riding   booth" auto
    "timeline timeline booth" 1fr
    / minmax(0, var(--picture)) minmax(0, var(--picture)) 17rem;
  gap: 0.5rem 1.25rem;
  justify-content: center;
  background: none;
  padding: 0.75rem 1.25rem;
}

.marquee {
  grid-area: marquee;
  display: flex;
  flex-wrap: wrap;
  align-items: center;
  gap: 0.25rem 1.75rem;
  padding-bottom: 1.1rem;
  background: radial-gradient(circle, #ffe6a8 1.5px, #ffc93c33 2.5px, transparent 5px) left bottom / 22px 10px round no-repeat;
}

.booth p, .hint { margin: 0 }
h1, h2 { margin: 0; font-family: var(--font-heading) }
h1 { margin-inline-end: auto; color: var(--gold); font-size: 1.75rem; letter-spacing: 0; text-shadow: 0 0 1.2rem #ff9d3c66 }
h1 small { color: var(--foreground); font-size: 0.62em; font-style: italic; font-weight: 400 }

.above { grid-area: above }
.riding { grid-area: riding }

.view > header, .view > footer { display: flex; align-items: center; gap: 0.5rem; height: 2.5rem }
.view > header { justify-content: space-between }
.view > header p { color: var(--muted-foreground) }
.view > footer { justify-content: center }
.view h2 { font-size: 1.05rem; white-space: nowrap }
.view label { font-size: 0.85rem }
.view [role=tablist] { margin: 0; gap: 0.6rem }
.view [role=tab] { gap: 0.2rem }
.view [role=tabpanel] { margin: 0; padding: 0 }

b { color: var(--foreground); font-variant-numeric: tabular-nums }

canvas { display: block; width: 100%; aspect-ratio: 1; user-select: none }
#above { cursor: crosshair; touch-action: none }

/* Chromium moves a touch to the nearest thing that responds to one. If these didn't, a swipe on the
   words next to the picture would draw on it. */
.view > :is(header, footer):active { cursor: default }

.swatch { display: inline-block; width: 0.8rem; height: 0.8rem; border: 3px solid; border-radius: 50% }
.swatch.inner { color: #8a6fe0 }
.swatch.middle { color: #35a3ad }
.swatch.outer { color: #cf4f80 }

.booth { grid-area: booth; display: flex; flex-direction: column; gap: 0.7rem; padding-top: 0.4rem }
.barker { display: grid; gap: 0.5rem; align-content: start; min-height: 11.5rem; padding: 0.85rem 1rem; border: 1px solid var(--border); border-radius: var(--radius); background: var(--card) }
.barker h2 { color: var(--gold); font-size: 1.05rem }
.barker p { color: var(--muted-foreground); font-size: 0.9rem; line-height: 1.4 }
.barker .brass { color: var(--gold) }
.barker .pole { color: #ff8791 }
.dock { display: grid }
.dock p { display: none }
.go { min-height: 2.9rem; font-size: 1.05rem; font-weight: 700 }

#grip { flex: 1 1 8.5rem; margin: 0; color: var(--gold); font-size: 0.85rem; font-weight: 700; line-height: 1.25; text-align: end }
.marquee dl { display: flex; gap: 1.75rem; margin: 0 }
.marquee dt { color: var(--muted-foreground); font-size: 0.68rem; letter-spacing: 0.1em; text-transform: uppercase }
.marquee dd { margin: 0; font-size: 1.1rem; font-weight: 700; font-variant-numeric: tabular-nums; line-height: 1.2 }
.tickets { display: flex; gap: 0.2rem; color: var(--gold) }
.tickets .spent { opacity: 0.22 }

.receipt { margin: 0.2rem 0 0; padding: 0; font-size: 0.85rem; list-style: none }
.receipt li { display: flex; justify-content: space-between; margin: 0; color: var(--muted-foreground) }
.receipt li:last-child { margin-top: 0.2rem; padding-top: 0.2rem; border-top: 1px dashed var(--border) }

.replays { display: grid; gap: 0.4rem }
.key { color: var(--muted-foreground); font-size: 0.8rem; line-height: 1.35 }
.teller { display: grid; gap: 0.25rem; color: var(--muted-foreground); font-size: 0.8rem; text-align: center }

.board { position: relative }
.hint { position: absolute; top: 95.6%; left: 50%; color: var(--gold); font-size: 0.85rem; font-weight: 700; white-space: nowrap; pointer-events: none; translate: 0 -50% }
.hint span { margin-left: 1.6rem; padding: 0.2rem 0.6rem; border-radius: 1rem; color: #1a0f24; background: var(--gold) }
.hint::before { content: ""; position: absolute; top: 50%; width: 2.2rem; height: 2.2rem; border: 2px solid; border-radius: 50%; translate: -50% -50% }

@media (prefers-reduced-motion: no-preference) {
  .hint::before { animation: beckon 1.5s ease-out infinite }
}

@keyframes beckon {
  from { scale: 0.6 }
  to { scale: 1.4; opacity: 0 }
}

dialog h2 { margin-bottom: 0.8rem; color: var(--gold); font-size: 1.4rem; outline: none }

.help { width: 52rem; max-width: calc(100vw - 1.5rem) }
.help .columns > ol { flex: 3 1 22rem }
.help .columns > div { flex: 2 1 14rem }
.help dl > * { padding-block: 0.15rem }
.help ol { display: grid; gap: 0.8rem; align-content: start; margin: 0; padding-left: 1.2rem; color: var(--muted-foreground) }
.help h3 { margin: 0 0 0.3rem; font-size: 0.95rem }
.help .receipt { margin-bottom: 1rem }
.help .receipt li { margin: 0; padding: 0; border: 0 }
.help p, .help dl { color: var(--muted-foreground); font-size: 0.85rem }

.scorecard { width: 33rem; max-width: calc(100vw - 1.5rem) }
.scorecard h2, .scorecard > p { text-align: center }
.scorecard > p { color: var(--muted-foreground) }
.scorecard > .row { justify-content: center }
.scorecard table { width: 100%; min-width: 0 !important; table-layout: auto }
.scorecard :is(col, th, td) { width: auto !important; min-width: 0; padding-inline: 0.4rem !important }
.parade { display: flex; justify-content: center; gap: 0.5rem }
.parade svg { width: 17% }

/* On a tablet the booth goes under the pictures. */
@media (width < 62rem) {
  .fair {
    grid-template:
      "marquee  marquee"
      "above    riding"
      "timeline timeline"
      "booth    booth"
      / minmax(0, 1fr) minmax(0, 1fr);
  }

  .booth { width: min(100%, 30rem); margin-inline: auto }
}

/* On a phone the two pictures are stacked, and sized so that both can be seen while drawing. */
@media (width < 44rem) {
  .fair {
    grid-template: "marquee" "above" "riding" "timeline" "booth" / minmax(0, 1fr);
    gap: 0;
    padding: 0.5rem 0.75rem 4.5rem;
  }

  h1 { width: 100%; font-size: 1.35rem }
  .marquee { justify-content: space-between; column-gap: 0.5rem; padding-bottom: 0.8rem }
  .marquee dl { gap: 1rem }
  #grip { order: 1; flex-basis: 100%; text-align: start }
  .view [role=tabpanel] { width: min(100%, max(16rem, 100svh - 100vw - 10.3rem)); margin-inline: auto }
  .barker { min-height: 0 }

  .dock { position: fixed; z-index: 1; inset: auto 0 0; grid-template-columns: 1fr auto; align-items: center; gap: 0.5rem; padding: 0.4rem 0.75rem; border-top: 1px solid var(--border); background: var(--card) }
  .dock p { display: block; color: var(--gold); font-size: 0.9rem; font-weight: 700 }
  .go { min-height: 2.6rem; font-size: 0.95rem }
}

/* A wide window gets this when the layouts above would hide a picture or the main button, which
   views/fit.stet finds out. Each row above the pictures has a fixed height, so that they fit. */
.fair.low {
  --picture: clamp(10rem, 100svh - 6.25rem, 36vw);
  grid-template:
    "marquee  marquee  marquee" 3rem
    "above    riding   dock" auto
    "above    riding   barker" auto
    "above    riding   offer" 1fr
    "timeline timeline timeline" auto
    / var(--picture) var(--picture) minmax(0, 20rem);
  gap: 0 0.375rem;
  padding: 0 0.375rem 0.75rem;
}

.low .marquee { display: grid; grid-template: "title score buttons" "grip score buttons" / minmax(0, 1fr) auto auto; gap: 0 0.75rem; padding: 0.2rem 0 0.55rem }
.low h1 { overflow: hidden; font-size: clamp(0.85rem, 2.4vw, 1.15rem); white-space: nowrap; text-overflow: ellipsis; text-shadow: none }
.low #grip { grid-area: grip; font-size: 0.7rem; line-height: 1; text-align: start }
.low .marquee dl { grid-area: score; gap: 0.6rem }
.low .marquee dt { font-size: 0.6rem }
.low .marquee dd { font-size: 0.9rem }
.low .marquee .row { grid-area: buttons; gap: 0.25rem }
.low button.small { padding-inline: 0.45rem; font-size: 0.8rem }

.low .view > header { flex-direction: column; gap: 0; height: 2.75rem }
.low .view > footer { flex-wrap: wrap; gap: 0; height: auto; min-height: 2.5rem }
.low .view > footer button { gap: 0.2rem; padding-inline: 0.3rem }
.low .view h2 { font-size: 0.8rem; line-height: 1.1 }
.low .view label { font-size: 0.8rem }
.low .view :is(header p, [role=tab]) { min-height: 0; font-size: 0.8rem; line-height: 1.9rem }
.low .view [role=tabpanel] { width: auto }
.low .hint { font-size: 0.7rem }
.low .hint span { margin-left: 0.9rem; padding: 0.1rem 0.35rem }

/* The button and the words stay beside the pictures, and the rest of the booth goes under them. */
.low .booth { display: contents }
.low .booth > * { grid-column: 1 / -1; width: min(100%, 30rem); margin: 0.5rem auto 0 }
.low .booth > .dock { grid-area: dock; position: static; display: grid; grid-template-columns: 100%; padding: 0; border: 0; background: none }
.low .booth > .barker { grid-area: barker; min-height: 0; padding: 0.5rem }
.low .booth > :is(.teller, .replays) { grid-area: offer; align-content: start }
.low .booth button { padding-inline: 0.45rem; line-height: 1.1; white-space: normal }
.low .dock p { display: none }
.low .go { font-size: 0.9rem }
.low .barker h2 { font-size: 0.9rem }
.low .barker :is(p, .receipt) { font-size: 0.8rem; line-height: 1.3 }
