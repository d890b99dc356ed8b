.queue {
  display: grid;
  grid-template-columns: 21rem minmax(0, 1fr);
  gap: 1.25rem 1.5rem;
  align-content: start;
  align-items: start;
  width: 100%;
  max-width: 100rem;
  margin-inline: auto;
  padding: 1rem 1.5rem 2rem;
}

.totals { grid-column: 1 / -1; }
.sample { max-width: none; margin: 0 0 0.6rem; padding: 0.35rem 0.75rem; border-radius: var(--radius); background: var(--warning-soft); font-size: 0.85rem; }
.sheet.empty { gap: 0.9rem; padding-block: 4rem; }
.sheet.empty h1 { font: 700 1.4rem var(--font-heading); color: var(--foreground); }
.pile { position: sticky; top: calc(var(--look-bars) + 1rem); }
.pile :global([role="tablist"]) { flex-wrap: wrap; justify-content: space-between; gap: 0 0.5rem; max-width: 24rem; }
.pile small { font-size: inherit; color: var(--muted-foreground); }
.rows { margin: 0; padding: 0; }
.pile-tools { display: flex; align-items: end; height: 2.75rem; padding-inline: 0.7rem; }
.pile-tools ~ #cases { --tools: 2.75rem; }
#cases { max-height: calc(100dvh - var(--look-bars) - 13.5rem - var(--tools, 0rem)); margin: 0; padding: 0.5rem 0; overflow-y: auto; list-style: none; }
#cases li { margin: 0; }

.case-row {
  display: grid;
  grid-template-columns: minmax(0, 1fr) auto;
  gap: 0.2rem 0.5rem;
  align-items: center;
  padding: 0.6rem 0.7rem;
  border-radius: var(--radius);
  color: inherit;
  text-decoration: none;
  outline-offset: -2px;
}

.case-row > :nth-child(odd) { overflow: hidden; white-space: nowrap; text-overflow: ellipsis; }
.case-row > :global(:nth-child(even)) { justify-self: end; }
.case-row small { display: flex; gap: 0.25em; font-size: 0.8rem; }
.complaint { overflow: hidden; text-overflow: ellipsis; }
.case-row:hover { background: var(--secondary); }
.case-row[aria-current] { background: var(--selected); }
.amount { font-variant-numeric: tabular-nums; }
.back { display: none; }

/* A narrow screen has either the list or one case. */
@media screen and (max-width: 56rem) {
  .queue { grid-template-columns: minmax(0, 1fr); padding: 1rem 0.75rem 2rem; }
  .pile { position: static; }
  #cases { max-height: none; }
  .case-row[aria-current] { background: none; }
  .back { display: inline-flex; gap: 0.4rem; align-items: center; margin-bottom: 0.75rem; }
  .has-choice .pile, .has-choice .totals, .queue:not(.has-choice) .chosen:has(.back + :global(article)) { display: none; }
  .queue:not(.has-choice) .back { display: none; }
}
