/* Its height doesn't go by the text beside it, so it holds still under the pointer. */
.shafts { display: flex; flex-direction: column; height: min(100dvh - 4rem, 31rem); }
p { margin: 0 0 0.5rem; color: var(--faded-ink); font-size: 0.7rem; line-height: 1.2; text-align: center; }
.well { display: flex; flex: 1; gap: 0.5rem; margin-bottom: 0.3rem; padding-right: 0.3rem; }
.names { display: flex; gap: 0.5rem; margin: 0.1rem 0.3rem 0 3.4rem; font-size: 0.65rem; }
.names span { flex: 1; min-width: 0; }

.axis { position: relative; flex: none; width: 2.9rem; color: var(--faded-ink); font-size: 0.7rem; }
.axis span { position: absolute; right: 0; line-height: 1; white-space: nowrap; translate: 0 -50%; }
.axis span::after { content: ""; position: absolute; top: 50%; left: calc(100% + 0.15rem); width: 0.35rem; border-top: 1px solid; }

.shaft { position: relative; flex: 1; outline: 1px solid var(--frame); cursor: crosshair; user-select: none; }
svg { position: absolute; width: 100%; height: 100%; shape-rendering: crispEdges; }
line { stroke: rgb(84 30 50 / 0.45); vector-effect: non-scaling-stroke; }

.mark { position: absolute; right: -2px; left: -2px; min-height: 0.1px; outline: 2px solid var(--pointer-blue); pointer-events: none; }

/* Each core's name is right beside it then. */
@media (max-height: 400px) and (min-width: 480px) {
  .names { display: none; }
}
