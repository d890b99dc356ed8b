.editor { display: grid; grid-template-columns: minmax(0, 1fr); gap: 0.75rem; outline: none; }
.editor h2 { font-style: italic; font-weight: 400; font-size: 1.2rem; }
.item { flex: 1; display: flex; flex-wrap: wrap; gap: 0.5rem; align-items: center; min-width: 0; padding-block: 0.35rem; }
.what { flex: 1 1 12rem; display: grid; gap: 0.2rem; overflow-wrap: anywhere; }
.what small { display: flex; gap: 0.5rem; align-items: center; color: var(--muted-foreground); }
.what input { width: 4rem; min-height: 1.75rem; padding-block: 0; }
.item select { width: auto; }
.new-item { display: flex; flex-flow: row wrap; gap: 0.5rem; max-width: none; }
.new-item select, .new-item input { flex: 1 1 12rem; width: auto; min-width: 0; }
.new-item p { flex: 1 0 100%; margin: 0; }
