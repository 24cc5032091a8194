.views { display: flex; flex-wrap: wrap; align-items: center; justify-content: space-between; gap: 0.25rem 1rem; }
.moment { margin: 0; font-size: 0.85rem; font-weight: 600; font-variant-numeric: tabular-nums; }
.panel { position: relative; margin: 0.5rem 0; padding: 0; }

.probe {
  position: absolute;
  width: 0.8rem;
  height: 0.8rem;
  border: 2px solid var(--pointer-blue);
  border-radius: 50%;
  box-shadow: 0 0 0 1px white;
  translate: -50% -50%;
  pointer-events: none;
}

.reading { margin: 0.2rem 0 0.6rem; color: var(--faded-ink); font-size: 0.8rem; }

.replay { display: flex; align-items: center; gap: 1rem; }
.replay button { flex: none; width: 9.5rem; }
.replay input { flex: 1; min-width: 0; }

@media (max-width: 620px) {
  .moment { width: 100%; }
}
