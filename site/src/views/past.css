.past { grid-area: past; align-self: end; display: flex; align-items: center; gap: 0.4rem; padding: 0.35rem 0.9rem 0.35rem 0.5rem; }
.past > div { flex: 1; min-width: 0; }
p { display: flex; flex-wrap: wrap; justify-content: space-between; gap: 0 0.5rem; margin: 0; font-size: 0.75rem; }
input { display: block; width: 100%; height: 1.2rem; min-height: 0; margin: 0; appearance: auto; accent-color: var(--sun); }
