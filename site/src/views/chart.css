.chart { grid-area: chart; display: flex; align-items: center; gap: 0.5rem; padding: 0.3rem 0.9rem 0.3rem 0.5rem; }
.islands { position: relative; display: flex; flex: 1; min-width: 0; }

.islands button {
  display: block;
  flex: 1;
  min-width: 0;
  height: auto;
  padding: 0.15rem 0 0.3rem;
  border: 0;
  font-size: 0.75rem;
  font-weight: 400;
}

.islands button[aria-current="location"] { color: var(--sun); }
.islands span { display: block; overflow: hidden; text-overflow: ellipsis; white-space: nowrap; }

/* The sea's surface is 56 units down the 90 of each silhouette. */
svg { display: block; width: 100%; height: 2.7rem; background: linear-gradient(transparent 62.2%, rgb(70 190 225 / 0.4) 62.2%, transparent); }
.sunken { fill: #7fb4c0; opacity: 0.75; }
.land { fill: #cfe8b4; }
.canoe { position: absolute; bottom: 0; width: 1.8rem; height: 3px; border-radius: 2px; background: var(--sun); translate: -50%; }

@media (max-width: 620px), (max-height: 520px) {
  .chart { gap: 0.25rem; padding: 0.25rem 0.4rem 0.25rem 0.1rem; }
  .islands span { display: none; }
  svg { height: 1.9rem; }
}
