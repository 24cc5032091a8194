.heading { grid-area: heading; max-width: 22rem; text-shadow: 0 1px 10px rgb(4 36 76 / 0.75); }
.heading > * { margin: 0; color: inherit; }
h1 { font: 600 0.7rem/1.4 var(--font-sans); letter-spacing: 0.16em; text-transform: uppercase; }
h2 { font: 500 clamp(1.8rem, 6vmin, 3.2rem) / 1.15 var(--font-heading); }
.stage { font-variant-numeric: tabular-nums; }
.stage strong { color: var(--sun); }
.heading .story { margin: 0.3rem 0; font: italic 0.98rem/1.35 var(--font-heading); }
.figures { font-size: 0.8rem; }

.helm {
  grid-area: helm;
  align-self: end;
  display: grid;
  grid-template: ". rise surface" "left position right" ". dive ." / auto 3.9rem auto;
  place-items: center;
  padding: 0.4rem;
}

.order-rise { grid-area: rise; }
.order-dive { grid-area: dive; }
.order-left { grid-area: left; }
.order-right { grid-area: right; }
.order-surface { grid-area: surface; }
.order-surface:disabled { visibility: hidden; }
.position { grid-area: position; margin: 0; font-size: 0.7rem; line-height: 1.25; text-align: center; white-space: nowrap; }
.position strong { display: block; font-size: 0.95rem; font-variant-numeric: tabular-nums; }

@media (max-height: 520px) {
  .story { display: none; }
}

/* On a phone, the lower lines run on under the buttons that are beside the name. */
@media (max-width: 620px) and (orientation: portrait) {
  .heading p { width: calc(100vw - 1.5rem); }
}
