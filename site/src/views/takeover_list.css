ol { margin: 0 0 0.5rem; padding: 0; list-style: none; }

li {
  display: grid;
  grid-template-columns: 5.5rem 1fr auto;
  align-items: center;
  gap: 0.6rem;
  padding-block: 0.6rem;
  border-top: 1px solid var(--border);
}

li p { margin: 0; }
