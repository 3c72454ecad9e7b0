/* The frame fills the window, with the map beside the panel. On a phone they're stacked. */
.app {
  display: grid;
  grid-template: auto minmax(0, 1fr) / minmax(0, 1fr) 25rem;
  height: 100dvh;
  min-height: 38rem;
}

.top-bar {
  grid-column: 1 / -1;
  display: flex;
  align-items: center;
  gap: 0.25rem;
  padding: 0.4rem 1rem;
  border-bottom: 1px solid var(--border);
}
.top-bar h1 { display: flex; align-items: center; gap: 0.5rem; margin: 0 auto 0 0; font-size: 1.05rem }
.top-bar h1 svg { flex: none; color: var(--primary-text) }

.stage { display: flex; flex-direction: column; min-width: 0; background: var(--muted) }
.toolbar { display: flex; flex-wrap: wrap; justify-content: space-between; gap: 0.4rem; padding: 0.4rem 0.75rem }
/* The map keeps a swipe for itself, so it never fills the window. What's left may be split between
   its top and its bottom, and one half still has the 44 pixels that a finger needs. */
.map-frame {
  --tallest: calc(100svh - 96px);
  position: relative;
  flex: 1;
  min-height: 0;
  max-height: var(--tallest);
  container-type: size;
}
.side-panel { display: flex; flex-direction: column; border-left: 1px solid var(--border) }
.side-panel > * { flex: none }
.side-panel > .panel { flex: 1; min-height: 0; overflow-y: auto }
.toasts { --toasts-inset: auto auto 1rem 1rem }

/* These float over the page, and a new one goes on top, since moving a button makes a click miss. */
.refusal-area { position: fixed; inset: auto 1rem 1rem; z-index: 10; width: fit-content; margin-inline: auto }
.refusal-area, .refusals { display: flex; flex-direction: column-reverse; align-items: center; gap: 0.4rem }
.refusals > * {
  display: flex;
  align-items: center;
  gap: 1rem;
  margin: 0;
  padding: 0.5rem 1rem;
  border-radius: var(--radius);
  background: var(--foreground);
  color: var(--background);
}
.refusals button { flex: none; padding: 0; border: none; background: none; box-shadow: none; color: inherit; text-decoration: underline }

@media (max-width: 56rem) {
  .app { display: block; height: auto }
  .map-frame { flex: none; align-self: center; width: min(100%, 1.6 * var(--tallest)); aspect-ratio: 16 / 10 }
  .side-panel { border-left: none }
  .side-panel > .panel { flex: none }
  .summary, .verdict { order: -1 }
  .summary { padding-bottom: 0.75rem }
  .top-bar { gap: 0; padding-inline: 0.6rem }
  .top-bar h1 { font-size: 0.95rem; line-height: 1.1 }
  .top-bar button { padding-inline: 0.4rem }
  .toolbar { padding-inline: 0.5rem }
  .toolbar button { padding-inline: 0.45rem }
}
