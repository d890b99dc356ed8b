.importing { display: grid; grid-template-columns: minmax(0, 1fr); gap: 0.75rem; overflow-wrap: anywhere; }
.summary { margin: 0; font-weight: 600; }
.problems, .set-aside { margin: 0.25rem 0 0; }
.set-aside { max-height: 20rem; overflow-y: auto; }
details { margin: 0; }
details p, details ul { font-size: 0.85rem; }
