.record { display: grid; gap: 0.7rem; border-color: var(--seated); box-shadow: 0 0 0 4px var(--selected); }
h2, h3, ul, dl, dd { margin: 0; padding: 0; }
h2 { color: var(--primary-text); }
h3 { margin-top: 0.4rem; font: 600 0.9rem var(--font-sans); }
header h3 { margin-top: 0; }

.duties { list-style: none; font-family: var(--font-heading); font-size: 1.15rem; }

dl div { display: flex; flex-wrap: wrap; gap: 0 1rem; padding-block: 0.4rem; border-top: 1px solid var(--border); }
dt { flex: 0 1 18rem; display: flex; gap: 0.4rem; color: var(--foreground); font-weight: 400; }
dt :global(svg) { flex: none; margin-top: 0.15rem; color: var(--seated); }
dd { flex: 1 1 16rem; color: var(--muted-foreground); }
.uncertain dt :global(svg) { color: var(--warning); }
.uncertain dd { color: var(--foreground); }

.kept { padding: 0.8rem 1rem; border-radius: 0.6rem; background: var(--secondary); font-size: 0.85rem; white-space: pre-wrap; }
