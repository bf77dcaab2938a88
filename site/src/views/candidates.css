ul { margin: 0; padding: 0; list-style: none; }

.offers { display: grid; grid-template-columns: repeat(auto-fill, minmax(13.5rem, 1fr)); gap: 0.65rem; }

.offer {
  display: flex;
  flex-direction: column;
  gap: 0.55rem;
  padding: 0.75rem;
  border: 1px solid var(--border);
  border-radius: 0.75rem;
  background: var(--card);
  transition: border-color 0.15s, box-shadow 0.15s;
}

.offer:hover { border-color: var(--seated); box-shadow: 0 2px 10px rgb(0 0 0 / 0.07); }
.offer header { display: flex; align-items: center; gap: 0.55rem; }
.offer footer { display: grid; grid-template-columns: 1fr auto; align-items: center; gap: 0.9rem; margin-top: auto; }
.offer small { color: var(--muted-foreground); }
.remarks { display: flex; justify-content: space-between; align-items: baseline; gap: 0.5rem; }
.caution { padding: 0.25rem 0.5rem; font-size: 0.8rem; }

.pick { border-color: var(--seated); color: var(--primary-text); font-weight: 600; }
.pick:hover { background: var(--primary); color: var(--primary-foreground); }

.share { height: 4px; margin-top: 2px; border-radius: 2px; background: var(--accent); }
.share div { height: 100%; border-radius: inherit; background: var(--seated); transition: width 0.3s; }

.group { padding-block: 0.8rem 0.2rem; }
.group + .group { margin-top: 0.65rem; }
.group h3 { margin: 0 0 0.6rem; font: 600 0.9rem var(--font-sans); }
.tied_to_author h3, .tied_to_reviewer h3 { color: var(--destructive); }
.dead_end h3 { color: var(--warning); }

.exclusion {
  display: grid;
  grid-template-columns: auto 13rem minmax(0, 1fr);
  gap: 0.35rem 0.7rem;
  padding-block: 0.65rem;
  border-top: 1px solid var(--border);
}

.exclusion :global(.avatar) { filter: grayscale(1); }
.who, .why { display: grid; gap: 0.3rem; align-content: start; justify-items: start; }
.verdict { margin: 0; }

@media (max-width: 40rem), (62rem <= width < 72rem) {
  .exclusion { grid-template-columns: auto minmax(0, 1fr); }
  .why { grid-column: 2; }
}
