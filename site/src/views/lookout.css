.hint {
  grid-area: hint;
  place-self: end center;
  margin: 0;
  padding: 0.5rem 1rem;
  font: italic 1.05rem/1.3 var(--font-heading);
  text-align: center;
}

.marker { position: absolute; translate: -50% -50%; white-space: nowrap; transition: none; }

.marker.new::after {
  content: "";
  position: absolute;
  inset: -4px;
  border: 2px solid var(--sun);
  border-radius: 3rem;
}

@media (prefers-reduced-motion: no-preference) {
  .marker.new::after { animation: ripple 1.6s ease-out infinite; }
}

@keyframes ripple {
  to { inset: -20px; opacity: 0; }
}

@media (max-width: 620px), (max-height: 520px) {
  .hint { padding: 0.4rem 0.6rem; font-size: 0.9rem; }
}
