.damage { max-width: none; margin: 1rem 1.5rem 0; overflow-wrap: anywhere; }

@media print { .damage { display: none; } }
