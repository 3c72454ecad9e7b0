.summary { display: grid; gap: 0.5rem; padding: 0.9rem 1rem }
.summary p { margin: 0 }
.headline strong { font-size: 2rem; line-height: 1; letter-spacing: -0.02em; font-variant-numeric: tabular-nums }
.totals { display: flex; flex-wrap: wrap; gap: 0 1rem }

.meter { height: 0.5rem; border-radius: 1rem; overflow: hidden; background: var(--gap-color) }
.meter > div { height: 100%; background: var(--covered-color) }
