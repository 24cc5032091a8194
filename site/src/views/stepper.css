.stepper { display: flex; align-items: center; gap: 0.3rem; }
button { flex: none; }
label { flex: 1; gap: 0; min-width: 0; color: var(--faded-ink); font-size: 0.7rem; font-weight: 400; line-height: 1; text-align: center; }
input { width: 100%; min-width: 0; height: 1.5rem; min-height: 0; margin: 0; }
