.late {
  display: grid;
  gap: 0.4rem;
  margin-bottom: 1rem;
  padding: 0.6rem 0.8rem;
  border: 1px solid var(--conflict);
  border-radius: 0.6rem;
  background: color-mix(in srgb, var(--conflict) 10%, var(--card));
}

.late p { margin: 0; }
.late b { color: var(--conflict); }
