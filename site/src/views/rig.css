form { display: grid; gap: 0.5rem 1rem; align-items: start; max-width: none; margin: 0; }

.slice { position: relative; cursor: crosshair; touch-action: pan-y pinch-zoom; user-select: none; }
.bit { position: absolute; top: 0; width: 2px; background: var(--pointer-blue); box-shadow: 0 0 0 1px white; translate: -50%; pointer-events: none; }
.bit::before { content: ""; position: absolute; top: 0; left: -5px; border: 6px solid transparent; border-top: 12px solid var(--pointer-blue); }

.aim { display: grid; gap: clamp(0.35rem, 1.5vh, 0.9rem); }
h3 { margin: 0; font: 500 clamp(1.05rem, 3.4vmin, 1.4rem) / 1.2 var(--font-heading); }

/* It has room for two lines, so the controls hold still as she aims. */
p { min-height: 2rem; margin: 0; color: var(--faded-ink); font-size: 0.8rem; line-height: 1rem; }

/* The slice shrinks to leave room for the controls under it. */
@media (orientation: portrait) {
  .slice { width: min(100%, (100dvh - 17rem) * 640 / 340); margin: 0 auto; }
}

@media (orientation: landscape) {
  form { grid-template-columns: minmax(0, 1fr) clamp(14rem, 36%, 18rem); }
}
