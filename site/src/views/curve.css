.curve { display: grid; grid-template: "levels plot" clamp(5.5rem, 27dvh, 15rem) "ends ends" auto / 3.5rem minmax(0, 1fr); margin-top: 0.7rem; color: var(--faded-ink); font-size: 0.7rem; }

.levels { grid-area: levels; position: relative; }
.levels span { position: absolute; right: 0.3rem; line-height: 1; white-space: nowrap; translate: 0 -50%; }
.ends { grid-area: ends; display: flex; justify-content: space-between; gap: 0.4rem; margin: 0.15rem 0 0; padding-left: clamp(0rem, 100% - 9.5rem, 3.5rem); text-align: right; }

.plot { grid-area: plot; position: relative; outline: 1px solid var(--frame); background: #fffcf3; cursor: crosshair; touch-action: pan-y pinch-zoom; user-select: none; }
svg { position: absolute; width: 100%; height: 100%; }
polyline, line { fill: none; stroke-linejoin: round; vector-effect: non-scaling-stroke; }
polyline { stroke: #4e4448; }
line { stroke: #0f6f8f; }
.surface { stroke-width: 2; }
.sunlit { fill: #b8f0e4; }
.dark { fill: #86b3d1; }

.span, .dot { position: absolute; pointer-events: none; }
.span { top: 0; bottom: 0; outline: 1px solid var(--chosen-orange); background: rgb(255 170 60 / 0.14); }
.dot { width: 0.6rem; height: 0.6rem; border: 2px solid white; border-radius: 50%; background: var(--chosen-orange); translate: -50% -50%; }
