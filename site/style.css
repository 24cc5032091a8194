@import "stet/look";

@palette { color: #0f6f8f; gray: warm }

:root {
  --font-heading: "Iowan Old Style", "Palatino Linotype", Palatino, Georgia, serif;
  --foam: #f4fbff;
  --sun: #ffd98a;
  --glass: rgb(4 30 54 / 0.62);

  /* The log's paper, and what's written and drawn on it. */
  --paper: #f8f1e1;
  --ink: #33291f;
  --faded-ink: #75603f;
  --frame: #b9a77f;
  --ruling: #e2d5b8;
  --pointer-blue: #123a5e;
  --chosen-orange: #d9480f;

  color-scheme: light;
}

body { margin: 0; background: #06304f; }

.voyage { position: fixed; inset: 0; overflow: hidden; }

/* The instruments float over the sea, and let drags through to it. */
.instruments {
  position: absolute;
  inset: 0;
  display: grid;
  grid-template:
    "heading heading tools" auto
    ".       .       ." 1fr
    "past    hint    helm" auto
    "chart   chart   helm" auto / 17rem 1fr auto;
  gap: 0.75rem;
  padding: 1.25rem 1.5rem;
  background: radial-gradient(34rem min(19rem, 38vh) at 0 3rem, rgb(8 44 92 / 0.62), rgb(8 44 92 / 0.4) 45%, transparent);
  color: var(--foam);
  pointer-events: none;
}

.instruments :is(button, input) { pointer-events: auto; }
.instruments :focus-visible { outline: 2px solid var(--sun); outline-offset: 2px; }

.tools { grid-area: tools; display: flex; gap: 0.5rem; align-items: start; justify-content: end; }

.glass { border: 1px solid rgb(255 255 255 / 0.16); border-radius: 1rem; background: var(--glass); }

.instruments button { color: inherit; box-shadow: none; }
.instruments button:not(.glass) { border-color: transparent; background: none; }
.instruments button:hover:enabled { background: rgb(40 110 150 / 0.7); }
.instruments button:disabled { opacity: 0.35; }
.instruments button.sunny { border-radius: 2rem; background: var(--sun); color: #33250a; font-weight: 650; }
.instruments button.sunny:hover:enabled { background: #ffe9b8; }

/* The paper of the log and of its loose leaves. */
dialog.paper { display: block; max-width: 100vw; overflow-y: auto; background: var(--paper); color: var(--ink); }
.paper > header { display: flex; align-items: center; }
.paper h2 { margin: 0; color: var(--faded-ink); font: 600 0.7rem var(--font-sans); letter-spacing: 0.16em; text-transform: uppercase; }

/* A loose leaf of the log, which scrolls under its header where the window is small.
   It hangs from the top, so that a longer reading doesn't move its controls. */
dialog.leaf {
  --drop: max(0px, (100dvh - 42rem) / 2);
  width: min(52rem, 100vw);
  max-height: calc(100dvh - var(--drop));
  margin: var(--drop) auto auto;
  padding: 0 clamp(0.6rem, 3vw, 1.5rem) clamp(0.6rem, 3vh, 1.5rem);
  scroll-padding: 3rem 0 6rem;
}

.leaf > header { position: sticky; top: 0; z-index: 1; gap: 0.5rem; margin: 0; padding: clamp(0.125rem, 2vh - 0.4rem, 0.6rem) 0; background: inherit; box-shadow: 0.5rem 0 var(--paper), -0.5rem 0 var(--paper); }
.leaf > header button { flex: none; margin: 0; }
.leaf > header h2 { flex: 1; white-space: nowrap; }

@media (max-width: 860px) and (orientation: portrait) {
  .instruments {
    grid-template:
      "heading tools" auto
      ".       ." 1fr
      "hint    helm" auto
      "past    helm" auto
      "chart   chart" auto / minmax(0, 1fr) auto;
    gap: 0.5rem;
    padding: 0.75rem;
  }
}

/* The tools share the helm's column, and mustn't widen it. So they run on to the left of it, or
   shed some words and pictures where the island's name needs that room. */
@media (min-width: 760px) {
  .tools { contain: inline-size; }
  .tools button { flex: none; }
}

@media (max-width: 759px) {
  .tools { gap: 0.25rem; }
  .drill { aspect-ratio: 1; padding: 0; }
  .open-log { padding: 0 0.4rem; }
  .drill span, .open-log svg { display: none; }
}

/* A touch screen gets larger buttons, which would push the chart out of the smallest windows. */
@media (max-height: 319px), (max-width: 419px) and (max-height: 520px) {
  .instruments button:is(.icon, .glass, .sunny) { height: 2rem; min-height: 0; font-size: 0.875rem; }
  .instruments button.icon { width: 2rem; min-width: 0; }
}

/* A narrow window on its side has no room for the hint between the past and the helm. */
@media (max-width: 699px) and (orientation: landscape) {
  .instruments {
    grid-template:
      "heading tools" auto
      ".       ." 1fr
      "hint    helm" auto
      "past    helm" auto
      "chart   helm" auto / minmax(0, 1fr) auto;
    gap: 0.25rem;
    padding: 0.5rem;
  }
}
