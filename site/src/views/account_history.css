ul { margin: 0; padding: 0.3rem 0; list-style: none; font-size: 0.85rem; }
li { display: grid; grid-template-columns: 5.4rem 1rem minmax(0, 1fr) auto; gap: 0.5rem; align-items: start; margin: 0; padding: 0.3rem 0; }
li > :global(svg) { margin-top: 0.15em; color: var(--muted-foreground); }
time, .outside { color: var(--muted-foreground); }
.disputed { font-weight: 600; }
.cancellation, .cancellation > :global(svg) { color: var(--destructive); }
details { margin: 0; padding: 0; border-block: solid var(--border); border-width: 1px 0 0; font-size: 0.85rem; }
summary { padding-block: 0.55rem; }
.history { outline: none; }
li button { margin-block: -0.3rem; }

@media (hover: hover) {
  li:not(:hover, :focus-within) button { opacity: 0; }
}
