header { display: flex; flex-wrap: wrap; align-items: baseline; gap: 0 0.7rem; }
header h2 { margin: 0; }
header p { flex: 1; margin: 0; color: var(--primary-text); font-weight: 600; }
header p.idle { color: var(--muted-foreground); }
header p.conflicted { color: var(--conflict); }

.seats {
  display: grid;
  grid-template-columns: repeat(3, minmax(0, 1fr));
  gap: 0.5rem;
  margin: 0.7rem 0;
  padding: 0;
  list-style: none;
}

.seat {
  position: relative;
  display: grid;
  place-content: center;
  justify-items: center;
  gap: 0.25rem;
  min-height: 5rem;
  padding: 0.4rem;
  border-radius: 0.7rem;
  font-size: 0.85rem;
  text-align: center;
}

.vacant { border: 1px dashed var(--input); color: var(--muted-foreground); }
.taken { border: 1px solid var(--seated); background: var(--selected); }
.leave { position: absolute; top: 0.1rem; inset-inline-end: 0.1rem; }

.coverage { position: relative; margin: 0; padding: 0; }
.tag.covered { background: var(--primary); color: var(--primary-foreground); }

@media (prefers-reduced-motion: no-preference) {
  .taken { animation: sit 0.25s ease-out; }
}

@keyframes sit { from { scale: 0.9; opacity: 0; } }
