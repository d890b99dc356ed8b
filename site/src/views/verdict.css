.verdict {
  display: flex;
  flex-wrap: wrap;
  gap: 0.75rem 2rem;
  align-items: center;
  padding: 0.9rem 1.1rem;
  border-radius: 0.6rem;
  background: color-mix(in srgb, var(--tone) 9%, var(--card));
}

h2, p { margin: 0; }
h2 { font: 700 1.3rem/1.3 var(--font-heading); color: color-mix(in srgb, var(--tone) 85%, var(--foreground)); }
.reason { flex: 1 1 15rem; }
.caveat { flex: 1 0 100%; order: 1; display: flex; gap: 0.5rem; color: var(--warning); }
.caveat :global(svg) { flex: none; margin-top: 0.15em; }

.odds { flex: 0 1 14rem; display: grid; gap: 0.35rem; font-size: 0.8rem; }
.odds p { display: flex; justify-content: space-between; gap: 0.5rem; }
.odds p span { color: var(--muted-foreground); }
.gauge { position: relative; height: 0.5rem; border-radius: 1rem; background: color-mix(in srgb, var(--tone) 20%, transparent); }
.fill { display: block; height: 100%; border-radius: inherit; background: var(--tone); transition: width 0.3s; }
.needed { position: absolute; top: -0.2rem; bottom: -0.2rem; width: 2px; background: var(--foreground); box-shadow: 0 0 0 1px var(--card); }
.choices { display: flex; gap: 0.5rem; }
.choices button { min-width: 5.25rem; min-height: 2.5rem; }

@media (max-width: 40rem) {
  .odds, .choices, .choices button { flex-grow: 1; }
}
