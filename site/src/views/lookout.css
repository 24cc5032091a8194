.hint {
  grid-area: hint;
  place-self: end center;
  padding: 0.5rem 1rem;
  font: italic 1.05rem/1.3 var(--font-heading);
  text-align: center;
}

.hint p { margin: 0; }
.chain-age { font: 0.85em/1.3 var(--font-sans); font-variant-numeric: tabular-nums; }
.chain-age span { color: var(--sun); }

/* Neither the panel's width nor its line break goes by the age, so it holds still as the years run by. */
.hint.under-sail { width: min(100%, 21em); container-type: inline-size; }

@container (max-width: 18em) {
  .chain-age span { display: block; }
}

.marker { position: absolute; translate: -50% -50%; white-space: nowrap; transition: none; }

.marker.new::after {
  content: "";
  position: absolute;
  inset: -4px;
  border: 2px solid var(--sun);
  border-radius: 3rem;
}

@media (prefers-reduced-motion: no-preference) {
  .marker.new::after { animation: ripple 1.6s ease-out infinite; }
}

@keyframes ripple {
  to { inset: -20px; opacity: 0; }
}

@media (max-width: 620px), (max-height: 520px) {
  .hint { padding: 0.4rem 0.6rem; font-size: 0.9rem; }
}
