.years { position: relative; height: 1.1rem; color: var(--muted-foreground); font-size: 0.72rem; }
.years span { position: absolute; padding-left: 0.2rem; border-left: 1px solid var(--border); white-space: nowrap; }

.track { position: relative; height: 0.55rem; border-radius: 2px; background: var(--secondary); }
.track div { position: absolute; inset-block: 0; }
.bar { min-width: 2px; border-radius: 2px; background: var(--tie); }
.bar.open { mask-image: linear-gradient(to left, transparent, black 1.25rem); }
.tail { background: repeating-linear-gradient(120deg, var(--tie) 0 1.5px, transparent 1.5px 5px); }
.track .now { inset-block: -0.2rem; width: 2px; background: var(--foreground); }
