.core:has(.pair) { width: min(72rem, 100vw); }
select { width: min(14rem, 55%); font-size: 0.85rem; }

/* A reader has three parts, which line up with those of the other. */
.bench { display: grid; grid-template: auto auto 1fr / clamp(5.5rem, 22%, 11rem) minmax(0, 1fr); gap: 0 clamp(0.5rem, 2vw, 1.5rem); margin-bottom: 0.6rem; }
.bench > :global(.shafts) { position: sticky; top: 2.6rem; grid-row: span 3; }
.reader { grid-row: span 3; display: grid; grid-template: subgrid / minmax(0, 1fr); }
.reader > div { container-type: inline-size; }

/* Two cores stand between their readers, or above them where there's no room for that. */
.pair { grid-template-columns: minmax(0, 1fr) clamp(9.5rem, 22%, 15rem) minmax(0, 1fr); }
.pair .reader:first-of-type { order: -1; }

@media (max-width: 479px) {
  .pair { grid-template: auto auto auto 1fr / minmax(0, 1fr) minmax(0, 1fr); }
  .pair .reader:first-of-type { order: 0; }
  .pair > :global(.shafts) { position: static; grid-area: 1 / 1 / 2 / 3; height: max(12rem, 36dvh); margin-bottom: 0.6rem; }
}

h3 { margin: 0; font: 500 1.5rem/1.15 var(--font-heading); }
.summary, .extent { margin: 0; color: var(--faded-ink); font-size: 0.85rem; }

.blank { margin: 0.7rem 0; font: italic 1rem/1.3 var(--font-heading); }

/* Each reading has room for its longest words, so the controls hold still as she steps. */
.water, .entry { margin: 0.15rem 0 0.4rem; font-size: 0.9rem; line-height: 1.3rem; }
.water { min-height: 1.3rem; }
.see-then { margin-bottom: 0.5rem; }
.entry { min-height: 2.7rem; }
.entry strong { font: 600 1.1rem/1.3rem var(--font-heading); }
.entry small { margin-left: 0.3rem; color: var(--faded-ink); white-space: nowrap; }
.entry span { display: block; }

@container (max-width: 32rem) {
  .water span { display: block; }
  .water { min-height: 2.6rem; }
  .entry { min-height: 4rem; }
}

@container (max-width: 18rem) {
  h3 { font-size: 1.1rem; }
  .summary, .extent { font-size: 0.75rem; line-height: 1rem; }
  .water, .entry { font-size: 0.8rem; line-height: 1rem; }
  .water { min-height: 2rem; }
  .entry strong { font-size: 0.95rem; line-height: 1rem; }
  .entry small { display: block; margin: 0; }
}

@container (max-width: 15.5rem) {
  .water { min-height: 3rem; }
  .entry { min-height: 6rem; }
}

@container (max-width: 10rem) {
  .water, .entry { font-size: 0.75rem; }
  .water strong { white-space: nowrap; }
}
