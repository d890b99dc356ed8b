.letter-tray { display: grid; gap: 0.75rem; justify-content: center; grid-template-columns: minmax(0, 46rem); padding: 1rem 1rem 1.5rem; border-radius: 0.6rem; background: var(--paper); }
.tools { justify-content: end; }
.hold-up { max-width: none; margin: 0; }

.letter {
  padding: clamp(1rem, 5cqi, 3rem);
  background: #fff;
  color: #1c1a17;
  box-shadow: 0 1px 2px #0002, 0 8px 24px #0001;
  font: 1rem/1.5 var(--font-heading);
}

header { display: flex; justify-content: space-between; gap: 1rem; padding-bottom: 0.5rem; border-bottom: 2px solid; }
h2 { margin: 1.25rem 0 1rem; font: 700 1.35rem/1.25 var(--font-heading); }
h3 { margin: 1.5rem 0 0.5rem; padding-top: 0.75rem; border-top: 1px solid #ccc; font: 700 1rem var(--font-heading); }
dl { display: grid; grid-template-columns: max-content minmax(0, 1fr); gap: 0.1rem 1.5rem; margin: 0; }
dt, dd { margin: 0; font: inherit; }
dt, small, .records time { color: #5d5850; }
p { margin: 1.25rem 0 0.75rem; }
ol { margin: 0; padding-left: 1.75rem; }
li { margin: 0.3rem 0; break-inside: avoid; }
.records { font-size: 0.9rem; }
.records li { margin: 0.1rem 0; }
.records time { display: inline-block; min-width: 5.75rem; }

@media (max-width: 40rem) {
  .letter-tray { padding: 0.5rem; }
  dl { gap: 0.1rem 0.75rem; font-size: 0.9rem; }
}

@media print {
  .letter-tray { display: block; padding: 0; background: none; }
  .letter { padding: 0; box-shadow: none; }
  .withheld .letter, .name-prompt { display: none; }
}
