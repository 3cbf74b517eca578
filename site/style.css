/* The colors, what several views share, and where each view goes. A view's own rules, for every
   layout, are beside it in src/views. */
@import "stet/look";

@palette { color: #ffc93c }

/* It's always night at the fair, whatever the device prefers. */
:root:has(.dark), .dark {
  color-scheme: dark;
  --background: #170d21;
  --foreground: #fff6e0;
  --card: #251633;
  --popover: #251633;
  --muted: #33204a;
  --accent: #33204a;
  --secondary: #33204a;
  --muted-foreground: #c2b0cf;
  --border: #46305c;
  --gold: #ffc93c;
  --radius: 0.7rem;
  --font-heading: "Iowan Old Style", Palatino, Georgia, "DejaVu Serif", serif;
}

body { min-height: 100dvh; background: radial-gradient(ellipse at 40% 45%, #2c1640, #130a1c 75%) }

h2 { margin: 0; font-family: var(--font-heading) }
dialog h2 { margin-bottom: 0.8rem; color: var(--gold); font-size: 1.4rem; outline: none }
b { color: var(--foreground); font-variant-numeric: tabular-nums }
canvas { display: block; width: 100%; aspect-ratio: 1; user-select: none }

.receipt { margin: 0.2rem 0 0; padding: 0; font-size: 0.85rem; list-style: none }
.receipt li { display: flex; justify-content: space-between; margin: 0; color: var(--muted-foreground) }

/* Each picture has a bar above it and another below. */
.view > header, .view > footer { display: flex; align-items: center; gap: 0.5rem; height: var(--bar-height) }
.view > header { justify-content: space-between }
.view > footer { justify-content: center }
.view h2 { font-size: 1.05rem; white-space: nowrap }

/* Chromium moves a touch to the nearest thing that responds to one. If these didn't, a swipe on the
   words next to the picture would draw on it. */
.view > :is(header, footer):active { cursor: default }

/* There are four layouts. On a laptop the booth is beside the pictures. */
.fair {
  --bar-height: 2.5rem;
  --row-gap: 0.5rem;
  --edge: 0.75rem;

  /* These two size themselves, and come out about this tall. */
  --marquee-height: 3.5rem;
  --timeline-height: 4.25rem;

  /* The pictures are as large as they can be without pushing the controls off the screen. */
  --spare: 0.75rem;
  --around-picture: calc(
    2 * var(--edge) + var(--marquee-height) + 2 * var(--row-gap) + 2 * var(--bar-height)
      + var(--timeline-height) + var(--spare)
  );
  --picture: max(20rem, 100dvh - var(--around-picture));

  display: grid;
  grid-template:
    "marquee  marquee  marquee" auto
    "above    riding   booth" auto
    "timeline timeline booth" 1fr
    / minmax(0, var(--picture)) minmax(0, var(--picture)) 17rem;
  gap: var(--row-gap) 1.25rem;
  justify-content: center;
  background: none;
  padding: var(--edge) 1.25rem;
}

/* On a tablet the booth goes under the pictures. */
@media (width < 62rem) {
  .fair {
    grid-template:
      "marquee  marquee"
      "above    riding"
      "timeline timeline"
      "booth    booth"
      / minmax(0, 1fr) minmax(0, 1fr);
  }
}

/* On a phone the two pictures are stacked. */
@media (width < 44rem) {
  .fair {
    /* The dock, at the foot of the window, sizes itself, and comes out about this tall. */
    --dock-height: 3.5rem;

    /* Once the marquee has been scrolled away, both pictures can be seen while drawing. The second
       gets what's left after the first, the three bars above and between them, and the dock. */
    --spare: 0.8rem;
    --first-picture: calc(100vw - 2 * var(--edge));
    --second-picture: max(
      16rem,
      100svh - var(--first-picture) - 3 * var(--bar-height) - var(--dock-height) - var(--spare)
    );

    grid-template: "marquee" "above" "riding" "timeline" "booth" / minmax(0, 1fr);
    gap: 0;
    padding: 0.5rem var(--edge) 4.5rem;
  }
}

/* A wide window gets this when the layouts above would hide a picture or the main button, which
   views/fit.stet finds out. Each row above the pictures has a fixed height, so that they fit. */
.fair.low {
  --marquee-height: 3rem;
  --header-height: 2.75rem;
  --spare: 0.5rem;
  --around-picture: calc(var(--marquee-height) + var(--header-height) + var(--spare));
  --picture: clamp(10rem, 100svh - var(--around-picture), 36vw);

  grid-template:
    "marquee  marquee  marquee" var(--marquee-height)
    "above    riding   dock" auto
    "above    riding   barker" auto
    "above    riding   offer" 1fr
    "timeline timeline timeline" auto
    / var(--picture) var(--picture) minmax(0, 20rem);
  gap: 0 0.375rem;
  padding: 0 0.375rem var(--edge);
}

.low button.small { padding-inline: 0.45rem; font-size: 0.8rem }
.low .view > header { flex-direction: column; gap: 0; height: var(--header-height) }
.low .view > footer { flex-wrap: wrap; gap: 0; height: auto; min-height: var(--bar-height) }
.low .view h2 { font-size: 0.8rem; line-height: 1.1 }
