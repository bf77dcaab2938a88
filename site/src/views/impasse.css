.impasse { display: grid; gap: 0.6rem; border-color: var(--conflict); }
.impasse h2 { color: var(--conflict); }
h2, p { margin: 0; }

.way-out {
  display: flex;
  flex-wrap: wrap;
  align-items: center;
  justify-content: space-between;
  gap: 0.5rem 1rem;
  padding-top: 0.6rem;
  border-top: 1px solid var(--border);
}
