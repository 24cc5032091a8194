canvas { display: block; width: 100%; height: auto; outline: 1px solid #b9a77f; cursor: crosshair; }
