.policy { display: grid; grid-template-columns: repeat(auto-fit, minmax(min(26rem, 100%), 1fr)); gap: 1rem 1.5rem; align-items: start; }

.period {
  display: grid;
  grid-template-columns: 1fr 4rem auto;
  align-items: center;
  gap: 0.5rem;
  margin-top: 0.9rem;
  padding-inline-start: 0.75rem;
  border-inline-start: 3px solid var(--tie);
}

.period p { margin: 0; }
.period input { min-width: 0; width: 100%; text-align: end; }

.limit { display: grid; grid-template-columns: 1fr auto; align-items: center; }
