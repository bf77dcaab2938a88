.dossier { width: 40rem; max-width: 100vw; }
.pages { display: grid; grid-template-columns: minmax(0, 1fr); gap: 1.4rem; }
h2, h3, p { margin: 0; }

.title { display: flex; align-items: start; gap: 0.6rem; }
.title > div { flex: 1; display: grid; gap: 0.3rem; }
.title h2 { font-size: 1.6rem; }

.standing {
  display: flex;
  flex-wrap: wrap;
  align-items: center;
  justify-content: space-between;
  gap: 0.5rem;
  padding: 0.6rem 0.8rem;
  border-radius: 0.6rem;
  background: var(--selected);
}

.standing.out { background: var(--secondary); }

section { display: grid; gap: 0.7rem; }
h3 { font-family: var(--font-heading); font-size: 1.15rem; }
.entry { display: grid; gap: 0.3rem; }
.line { display: grid; grid-template-columns: 1fr auto; align-items: center; gap: 0.5rem; }
