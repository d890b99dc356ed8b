.layout { display: grid; grid-template-columns: minmax(0, 1fr) 20rem; gap: 2rem; align-items: start; padding: 0; }
.aside { display: grid; gap: 1.5rem; }
ul { margin: 0; padding: 0.25rem 0; list-style: none; }
li { display: grid; grid-template-columns: minmax(0, 1fr) auto auto; gap: 0.25rem 0.6rem; align-items: center; margin: 0; padding: 0.35rem 0; overflow-wrap: anywhere; }
li small { color: var(--muted-foreground); }
.affected ul { max-height: 16rem; overflow-y: auto; }
.track { grid-column: 1 / -1; height: 0.3rem; border-radius: 1rem; background: var(--accent); }
.track span { display: block; height: 100%; border-radius: inherit; background: var(--primary-text); }
.terms { display: grid; grid-template-columns: repeat(auto-fit, minmax(min(16rem, 100%), 1fr)); gap: 1rem 1.5rem; }
.terms header, .terms label:last-child { grid-column: 1 / -1; }

@media (max-width: 60rem) {
  .layout { grid-template-columns: minmax(0, 1fr); }
}
