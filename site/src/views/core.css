h3 { margin: 0; font: 500 1.5rem/1.15 var(--font-heading); }
.summary { margin: 0.2rem 0 0.5rem; color: #75603f; font-size: 0.85rem; }

.entry { display: flex; flex-wrap: wrap; align-content: start; align-items: baseline; gap: 0 0.6rem; margin: 0.2rem 0 0; font-size: 0.9rem; }
.entry strong { font: 600 1.1rem/1.3 var(--font-heading); }
.entry small { color: #75603f; }
.entry span { width: 100%; }
