@import "stet/look";

@palette { color: #1f6670; gray: warm }

/* The map is a sheet of paper, so it keeps its colors in the dark. Its lines are measured in
   `--hair`, which keeps them as thin on the screen when it's zoomed. */
.sheet { position: relative; width: 100vw; --hair: calc(1.8px / var(--zoom)); user-select: none }
.sheet canvas { position: absolute; inset: 0; width: 100%; height: 100% }
.sheet svg { position: relative; display: block; width: 100%; stroke-linejoin: round }
.water { fill: #9cc9de; stroke: #6aa5c2; stroke-width: var(--hair) }
.contour { fill: none; stroke: #7a5a2e; stroke-opacity: 0.28; stroke-width: calc(0.7 * var(--hair)) }
.contour.major { stroke-opacity: 0.5; stroke-width: calc(1.1 * var(--hair)) }
