.log { width: min(43rem, 100vw); padding: 0.75rem clamp(0.9rem, 3vw, 1.5rem) 1.5rem; }
.log::backdrop { background: rgb(2 20 40 / 0.1); backdrop-filter: none; }

header { justify-content: space-between; }
article { margin: 0; }
h3 { margin: 0; font: 500 2.1rem/1.1 var(--font-heading); }
.whereabouts { display: flex; flex-wrap: wrap; gap: 0 0.75rem; align-items: baseline; margin: 0.2rem 0 0; color: var(--faded-ink); font-size: 0.9rem; }
.story { margin: 0.7rem 0 1rem; font: 1.08rem/1.45 var(--font-heading); }

.contents { margin: 1.25rem 0 0.75rem; padding: 0; list-style: none; }
.contents li { display: flex; flex-wrap: wrap; align-items: center; gap: 0.4rem; margin: 0; padding: 0.4rem 0; border-top: 1px solid var(--ruling); }
.island { width: 6rem; font-family: var(--font-heading); }
.unfound { padding: 0.1rem 1.1rem; border: 1px dashed var(--frame); border-radius: var(--radius); color: var(--faded-ink); }
.contents [aria-pressed="true"] { background: var(--sun); }

.cores { margin: 1.25rem 0 0.75rem; }
.cores p { margin: 0.4rem 0 0; color: var(--faded-ink); font-size: 0.9rem; }
.cores ol { margin: 0.4rem 0 0; padding: 0; list-style: none; }
.cores li { display: flex; align-items: center; justify-content: space-between; margin: 0; padding: 0.2rem 0; border-top: 1px solid var(--ruling); }
