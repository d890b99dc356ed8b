p { padding: 0.6rem 0.7rem 0; border-top: 1px solid var(--border); --gap: 0.9rem; }
