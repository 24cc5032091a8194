canvas { display: block; width: 100%; height: auto; outline: 1px solid var(--frame); cursor: crosshair; }
