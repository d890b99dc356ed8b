.progress {
  display: flex;
  flex-wrap: wrap;
  gap: 0.75rem 1.5rem;
  align-items: center;
  padding: 1.1rem;
  border-radius: 0.6rem;
  outline: none;
  background: color-mix(in srgb, var(--tone) 9%, var(--card));
}

.stamp {
  margin: 0;
  padding: 0.3rem 0.7rem;
  border: 4px double;
  border-radius: 0.4rem;
  rotate: -4deg;
  font: 700 1.05rem var(--font-heading);
  letter-spacing: 0.08em;
  text-transform: uppercase;
  color: var(--tone);
}

.story { flex: 1 1 15rem; }
.story p, .alert { margin: 0; }

@media (prefers-reduced-motion: no-preference) {
  .stamp { animation: stamp 0.22s ease-in; }
}

@keyframes stamp { from { scale: 1.8; opacity: 0; } }
