.money { display: grid; gap: 0.5rem; }
dl { display: flex; flex-wrap: wrap; gap: 0.5rem 2.25rem; align-items: end; margin: 0; }
dl > div { display: grid; }
dt { display: flex; gap: 0.4rem; align-items: center; font-size: 0.8rem; color: var(--muted-foreground); }
dd { margin: 0; font-size: 1.05rem; font-weight: 600; font-variant-numeric: tabular-nums; }
[data-status] dt::before { content: ""; width: 0.6rem; height: 0.6rem; border-radius: 2px; background: var(--tone); }
.all { margin-inline-end: auto; }
.all dd { font: 700 1.6rem/1.1 var(--font-heading); }
.bar { display: flex; gap: 2px; height: 0.5rem; border-radius: 1rem; overflow: hidden; }
.bar:empty { background: var(--accent); }
.bar span { flex-basis: 0; min-width: 2px; background: var(--tone); transition: flex-grow 0.4s; }

@media (max-width: 40rem) {
  dl { display: grid; grid-template-columns: repeat(3, 1fr); gap: 0.5rem; }
  .all dd { font: inherit; font-size: 1.05rem; font-weight: 600; }
}
