.side-view { position: relative; border-top: 1px solid var(--border); background: var(--background) }
.side-view header { display: flex; align-items: center; justify-content: space-between; gap: 1rem; padding: 0.35rem 0.75rem }
.side-view p { margin: 0 }
.side-view label { display: flex; flex: none; align-items: center; gap: 0.5rem; font-weight: normal }
.side-view select { width: auto; min-height: 0; padding-block: 0.15rem }

/* It floats over the drawing, since another line in the header would move the map under the pointer. */
.side-view .reason {
  position: absolute;
  bottom: 0.2rem;
  left: 0.35rem;
  margin-right: 0.35rem;
  padding: 0 0.4rem;
  border-radius: var(--radius);
  background: color-mix(in srgb, var(--background) 88%, transparent);
}

/* The drawing is stretched to fit, so its lines are measured on the screen. */
.side-view svg { display: block; width: 100%; height: clamp(5.5rem, 15.5dvh, 12rem) }
.side-view path { vector-effect: non-scaling-stroke; stroke-linecap: round; stroke-linejoin: round }
.cone { fill: #4f93b8; fill-opacity: 0.15 }
.cone.sees { fill: var(--probe-color); fill-opacity: 0.2; stroke: light-dark(#1558d6, #8db4ff); stroke-width: 0.75px }
.profile { fill: light-dark(#d9d8b0, #4b4a33); stroke: light-dark(#77703f, #a8a36c); stroke-width: 1.25px }
.missed { fill: none; stroke: var(--gap-color); stroke-width: 4px }
.cameras { stroke: var(--foreground); stroke-width: 4px }
.plumb-line { stroke: var(--muted-foreground); stroke-dasharray: 2 3 }
.probe-dot { stroke: var(--probe-color); stroke-width: 8px }

@media (max-width: 36rem) {
  .side-view label span { display: none }
  /* The readout keeps two lines, so that the page doesn't jump as it changes. */
  .side-view p { min-height: 2lh }
}
