.case-file {
  container-type: inline-size;
  display: grid;
  grid-template-columns: minmax(0, 1fr);
  gap: 1.25rem;
  padding: 1.25rem 1.5rem 1.5rem;
  border: 1px solid var(--border);
  border-radius: 0.75rem;
  background: var(--card);
  overflow-wrap: anywhere;
}

header { display: grid; grid-template-columns: minmax(0, 1fr) auto; gap: 0.5rem 1rem; }
header > div { display: flex; flex-wrap: wrap; gap: 0 1rem; align-items: baseline; }
h1, p, dl, dd { margin: 0; }
h1, .amount { font: 700 1.75rem/1.2 var(--font-heading); }
.complaint { font: italic 1.2rem var(--font-heading); color: var(--muted-foreground); }
.particulars { grid-column: 1 / -1; display: flex; flex-wrap: wrap; gap: 0.15rem 1.25rem; font-size: 0.82rem; }
.particulars > div { display: flex; gap: 0.35rem; }
dt { font-size: inherit; color: var(--muted-foreground); }
footer { text-align: end; }
.part { display: grid; grid-template-columns: minmax(0, 1fr); gap: 1.25rem; margin: 0; padding: 0; }
.sides { display: grid; grid-template-columns: repeat(auto-fit, minmax(min(20rem, 100%), 1fr)); gap: 1.5rem 2.5rem; align-items: start; }

@media (max-width: 40rem) {
  .case-file { padding: 1rem; }
  h1, .amount { font-size: 1.4rem; }
}
