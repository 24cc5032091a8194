.bench { display: grid; grid-template-columns: clamp(5.5rem, 22%, 11rem) minmax(0, 1fr); gap: clamp(0.5rem, 2.5vw, 1.5rem); margin-bottom: 0.6rem; }

h3 { margin: 0; font: 500 1.5rem/1.15 var(--font-heading); }
.summary, .extent { margin: 0; color: #75603f; font-size: 0.85rem; }

.entry { display: flex; flex-wrap: wrap; align-content: start; align-items: baseline; gap: 0 0.6rem; margin: 0.2rem 0 0; font-size: 0.9rem; }
.entry strong { font: 600 1.1rem/1.3 var(--font-heading); }
.entry small { color: #75603f; }
.entry span { width: 100%; }
