ul { margin: 0; padding: 0; list-style: none; }

li {
  display: grid;
  grid-template-columns: 1.35rem minmax(0, 1fr) auto;
  gap: 0.1rem 0.65rem;
  align-items: center;
  margin: 0;
  padding: 0.6rem 0;
}

li + li { border-top: 1px solid var(--border); }
li p { grid-column: 2 / -1; margin: 0; font-size: 0.85rem; color: var(--muted-foreground); }
li small { color: var(--muted-foreground); }
input { justify-self: center; }
.mark { display: grid; place-items: center; width: 1.35rem; height: 1.35rem; border-radius: 50%; background: var(--accent); color: var(--muted-foreground); }
.mark :global(svg) { width: 0.85rem; height: 0.85rem; stroke-width: 3; }
.met .mark { background: var(--success); color: var(--card); }
.fatal .mark { background: var(--destructive); color: var(--card); }
.fatal small { color: var(--destructive); }
