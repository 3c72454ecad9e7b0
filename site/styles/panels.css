.summary { display: grid; gap: 0.5rem; padding: 0.9rem 1rem 0.3rem }
.summary p { margin: 0 }
.headline strong { font-size: 2rem; line-height: 1; letter-spacing: -0.02em; font-variant-numeric: tabular-nums }
.totals { display: flex; flex-wrap: wrap; gap: 0 1rem }

.meter { height: 0.5rem; border-radius: 1rem; overflow: hidden; background: var(--gap-color) }
.meter > div { height: 100%; background: var(--covered-color) }

.verdict {
  --tone: var(--gap-color);
  display: grid;
  gap: 0.35rem;
  max-height: 30dvh;
  margin: 0;
  padding: 0.75rem 1rem;
  overflow-y: auto;
  border-top: 2px solid var(--tone);
  background: color-mix(in srgb, var(--tone) 9%, transparent);
}
.verdict:has(.ready) { --tone: var(--covered-color) }
.verdict li { display: flex; gap: 0.5rem; margin: 0 }
.verdict li > svg { flex: none; margin-top: 0.15rem; color: var(--tone) }

.requirement { display: flex; align-items: center; gap: 0.4rem; font-weight: normal }
.requirement input { width: 2.8rem; min-height: 0; padding: 0.15rem; text-align: center }

.panel { display: flex; flex-direction: column; gap: 0.7rem; padding: 0.9rem 1rem 1.5rem }
.panel > * { flex: none }
.panel h2 { margin: 0; font-size: 1rem }
.panel .note { margin: 0; color: var(--muted-foreground); font-size: 0.92em }
.fields { display: grid; grid-template-columns: repeat(2, minmax(0, 1fr)); gap: 0.6rem 0.75rem }
.fields .note { align-self: end }
.fields :is(input, select) { width: 100%; min-width: 0 }

.side-panel [role=tablist] { padding-inline: 1rem }

.block-row { display: flex; flex: 1; flex-wrap: wrap; align-items: center; gap: 0 0.6rem; padding: 0.3rem 0.4rem; border-radius: var(--radius) }
.block-row[aria-pressed=true] { background: var(--accent) }
.block-row small { margin-left: auto }
.block-row .greatest-height { flex-basis: 100%; text-align: right }
.greatest-height { font-size: 0.88em }
.greatest-height:not(.danger) { color: var(--muted-foreground) }
.letter {
  display: grid;
  place-items: center;
  width: 1.5rem;
  height: 1.5rem;
  border-radius: 0.3rem;
  background: #1d2f4d;
  color: white;
  font-weight: 700;
}

.figures { display: grid; grid-auto-flow: column; grid-auto-columns: 1fr; gap: 0.5rem; margin: 0 }
.figures > div { padding: 0.4rem 0.6rem; border-radius: var(--radius); background: var(--muted) }
.figures dt { color: var(--muted-foreground); font-size: 0.88em }
.figures dd { margin: 0; font-size: 1.15rem; font-weight: 600; font-variant-numeric: tabular-nums }

.flight-name { display: inline-flex; align-items: center; gap: 0.4rem; white-space: nowrap }
.flight-name::before { content: ""; width: 0.7rem; height: 0.7rem; border-radius: 50%; background: var(--flight-color) }
.panel tr:has([aria-pressed=true]) { --row-background: var(--accent) }
.panel .wraps { white-space: normal }

.player { display: flex; align-items: center; gap: 0.6rem }
.player input { flex: 1; min-width: 0 }
.player span { min-width: 7rem; text-align: right; font-variant-numeric: tabular-nums }

.help { width: min(38rem, 92vw); max-width: none }
