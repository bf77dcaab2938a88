.appointed { --gap: 0.7rem; border-color: var(--seated); }
h2 { margin: 0; }
