/* The map is a sheet of paper, so it keeps its colors in the dark. Its lines are measured in
   `--hair`, which keeps them as thin on the screen when it's zoomed. */
.sheet {
  --ink: #1d2f4d;
  --pin-size: 1;
  --hair: calc(1.8px * var(--pin-size) / var(--zoom));
  position: relative;
  width: min(100cqw, 160cqh);
  user-select: none;
}
.sheet canvas { position: absolute; inset: 0; width: 100%; height: 100% }
.sheet svg { position: relative; display: block; width: 100%; stroke-linejoin: round; stroke-linecap: round }
.sheet:focus-visible > svg { outline: 2px solid var(--ink); outline-offset: -3px }
.sheet path { pointer-events: none }
.sheet text { font-size: 21px; font-weight: 700; text-anchor: middle; dominant-baseline: central }

/* A pin keeps its size on the screen too. */
.pin { scale: calc(var(--pin-size) / var(--zoom)) }
@container (max-width: 36rem) { .sheet { --pin-size: 1.6 } }
@container (min-width: 70rem) { .sheet { --pin-size: 0.8 } }

.water { fill: #9cc9de; stroke: #6aa5c2; stroke-width: var(--hair) }
.contour { fill: none; stroke: #7a5a2e; stroke-opacity: 0.28; stroke-width: calc(0.7 * var(--hair)) }
.contour.major { stroke-opacity: 0.5; stroke-width: calc(1.1 * var(--hair)) }

.outside { fill: #fbf9f3; fill-opacity: 0.42; fill-rule: evenodd }
.boundary {
  fill: none;
  stroke: #3d3422;
  stroke-width: calc(1.6 * var(--hair));
  stroke-dasharray: calc(7 * var(--hair)) calc(5 * var(--hair));
}

.counts { opacity: 0.8 }
.counts path { fill: var(--band-color) }
.band-1 { --band-color: #dcf0ef }
.band-2 { --band-color: #9ed3dc }
.band-3 { --band-color: #5fa9d0 }
.band-4 { --band-color: #447bbd }
.tile { fill: #2f6fd0; fill-opacity: 0.24; stroke: #1c4c9a; stroke-width: var(--hair) }

.gaps { fill: url(#stripes); stroke: #a8142a; stroke-width: var(--hair) }
.gap-wash { fill: var(--gap-color); fill-opacity: 0.42 }
.gap-stripe { fill: var(--gap-color); fill-opacity: 0.7 }

.block > rect { fill: transparent; stroke: var(--ink); stroke-opacity: 0.6; stroke-width: var(--hair) }
.block .passes { fill: none; stroke: var(--ink); stroke-opacity: 0.4; stroke-width: calc(0.8 * var(--hair)) }
.block .photos { stroke: var(--ink); stroke-opacity: 0.75; stroke-width: calc(3 * var(--hair)) }
.block .pin rect { fill: var(--ink) }
.block .pin text { fill: white }
.block:is(.selected, :focus-visible) > rect { fill: #ffffff1f; stroke-opacity: 1; stroke-width: calc(2 * var(--hair)) }

.marker rect { fill: white; stroke: #111; stroke-width: 2px }
.marker path { fill: #111 }
.marker text { fill: #111; stroke: white; stroke-width: 6px; paint-order: stroke }
.marker.short :is(path, text) { fill: #b00d25 }
.marker.short rect { stroke: #b00d25 }
.halo { fill: none }
.movable:is(.selected, :focus-visible) .halo { fill: #ffffffb0; stroke: var(--ink); stroke-width: 3px }

.corner .dot { fill: #3d3422; stroke: white; stroke-width: 3px }
.new-corner { fill: white; stroke: #3d3422; stroke-width: 2.5px; cursor: copy }

.launch .pad { fill: #ffc93c; stroke: var(--ink); stroke-width: 3px }
.launch text { fill: var(--ink) }

.route { pointer-events: none }
.route.dimmed { opacity: 0.2 }
.route path { fill: none; stroke: var(--flight-color) }
.route .transit { stroke-width: calc(1.6 * var(--hair)); stroke-dasharray: calc(2 * var(--hair)) calc(4 * var(--hair)) }
.route .casing { stroke: white; stroke-width: calc(4.4 * var(--hair)) }
.route .work { stroke-width: calc(2.4 * var(--hair)) }
.route circle { fill: var(--flight-color); stroke: white; stroke-width: 3px }
.route text { fill: white }

.probe { fill: none; stroke: var(--probe-color); stroke-width: var(--hair); pointer-events: none }
.probe .cut { stroke-opacity: 0.4; stroke-dasharray: calc(1 * var(--hair)) calc(3 * var(--hair)) }
.probe .footprint { fill: #ffffff59; stroke-width: calc(2 * var(--hair)) }
.probe .level-footprint { stroke-width: calc(1.3 * var(--hair)); stroke-dasharray: calc(3 * var(--hair)) }
.probe .sight-lines { stroke-opacity: 0.55 }
.probe .seen-from { stroke-width: calc(6 * var(--hair)) }
.probe circle { fill: white; stroke-width: 3.5px }

.shot { fill: var(--probe-color); fill-opacity: 0.07 }
.shot.latest { fill: white; fill-opacity: 0.55; stroke: var(--probe-color); stroke-width: calc(1.5 * var(--hair)) }
.drone { fill: white; stroke: var(--ink); stroke-width: 4px; pointer-events: none }

.brush-ring { fill: #ffffff22; stroke: var(--ink); stroke-width: calc(1.2 * var(--hair)) }

.movable { cursor: move; outline: none }
.grip rect { fill: white; stroke: var(--ink); stroke-width: 3px }
/* This is an unseen margin, which makes a small thing easier to hit. */
.sheet .reach { fill: transparent; stroke: none }
.grip:is([data-grip=north], [data-grip=south]) { cursor: ns-resize }
.grip:is([data-grip=east], [data-grip=west]) { cursor: ew-resize }
.grip:is([data-grip=northwest], [data-grip=southeast]) { cursor: nwse-resize }
.grip:is([data-grip=northeast], [data-grip=southwest]) { cursor: nesw-resize }

#map { touch-action: none }
#map:not([data-tool=move]) { cursor: crosshair }
#map[data-tool=pan] { cursor: grab }
#map:not([data-tool=move]) * { pointer-events: none }

.scale-bar path { fill: none; stroke: #3d3422; stroke-width: var(--hair) }
.scale-bar text { fill: #3d3422; font-weight: 500 }

.legend {
  position: absolute;
  top: 0.5rem;
  left: 0.75rem;
  display: flex;
  flex-wrap: wrap;
  gap: 0.1rem 0.8rem;
  margin: 0;
  padding: 0.25rem 0.6rem;
  border-radius: var(--radius);
  background: color-mix(in srgb, var(--background) 88%, transparent);
  font-size: 0.88em;
  pointer-events: none;
}
.legend li { display: flex; align-items: center; gap: 0.35rem; margin: 0 }
.swatch { width: 0.8rem; height: 0.8rem; border-radius: 0.15rem; background: var(--band-color) }
.swatch.gap { background: repeating-linear-gradient(135deg, var(--gap-color) 0 2px, #eda0a0 2px 4px) }
.swatch.nearest { background: #fff; border: 2px solid var(--probe-color) }
.swatch.level { border: 1.5px dashed light-dark(var(--probe-color), #8db4ff) }
.swatch.footprint { background: #b4cbee; border: 1px solid #1c4c9a }

.tool-hint {
  position: absolute;
  bottom: 0.6rem;
  left: 50%;
  translate: -50%;
  margin: 0;
  padding: 0.3rem 0.8rem;
  border-radius: 1rem;
  background: #1d2f4de6;
  color: white;
  pointer-events: none;
}

/* A small map has no room to spare. */
@container (max-width: 36rem) {
  .legend { top: 0.2rem; left: 0.2rem; padding: 0.1rem 0.4rem; font-size: 0.75em }
  .legend .wide-only { display: none }
  .tool-hint { left: 0.2rem; bottom: 0.2rem; translate: none; max-width: 62%; font-size: 0.75em }
}
