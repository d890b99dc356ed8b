.chart {
  display: grid;
  grid-template-columns: auto minmax(0, 1fr);
  gap: 0 0.75rem;
  margin: 0;
  font-size: 0.75rem;
  color: var(--muted-foreground);
}

.lane-names, .plot { padding-top: 1.3rem; }
.lane-names span { display: flex; align-items: center; }
.lapses { height: 1.5rem; font-weight: 600; color: var(--destructive); }
.bars { height: 3.25rem; }
.axis { height: 1.3rem; }
.ruler { position: absolute; top: 0; width: 100%; visibility: hidden; }
.plot, .lane, .axis { position: relative; }
.plot { overflow: clip; overflow-clip-margin: 0.75rem; }
.lane { border-bottom: 1px solid var(--border); }
.period, .lapse, .marker, .viewing, .axis span { position: absolute; white-space: nowrap; }

.period { top: 0; bottom: 1.3rem; border-radius: 0.35rem 0.35rem 0 0; background: color-mix(in srgb, var(--chart-1) 11%, transparent); }
.period > span { display: block; padding: 0.2rem 0.5rem; font-weight: 600; color: var(--primary-text); }

.lapse {
  inset-block: 0.3rem;
  border-left: 2px solid var(--destructive);
  background: repeating-linear-gradient(135deg, color-mix(in srgb, var(--destructive) 22%, transparent) 0 2px, transparent 2px 7px);
}

.marker {
  translate: -50% -50%;
  display: grid;
  place-items: center;
  width: 1.5rem;
  height: 1.5rem;
  border: 1px solid var(--input);
  border-radius: 50%;
  background: var(--card);
  color: var(--foreground);
}

.marker :global(svg) { width: 0.85rem; height: 0.85rem; }
.marker.disputed { border-color: var(--foreground); background: var(--foreground); color: var(--card); }
.marker.cancellation { border-color: var(--destructive); color: var(--destructive); }

.viewing { bottom: 0; min-width: 2px; max-height: 100%; translate: -50%; scale: 1 0.9; transform-origin: bottom; border-radius: 2px 2px 0 0; }
.viewing, .key::before { background: color-mix(in srgb, var(--input) 45%, transparent); }
.viewing.proof, .key.proof::before { background: var(--primary-text); }
.axis span { top: 0; padding: 0.2rem 0 0 0.25rem; border-left: 1px solid var(--border); }

.marker, .viewing { transition: opacity 0.15s; }
.is-pointing .marker:not(.pointed), .is-pointing .viewing:not(.pointed) { opacity: 0.25; }

figcaption { grid-column: 1 / -1; display: flex; flex-wrap: wrap; gap: 0 1rem; justify-content: end; margin: 0.15rem 0 0; font-size: inherit; }
.key::before { content: ""; display: inline-block; width: 0.45rem; height: 0.7rem; margin-right: 0.35rem; border-radius: 2px; vertical-align: -1px; }
