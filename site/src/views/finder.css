.finder { display: grid; grid-template-columns: minmax(0, 1fr); gap: 1.25rem 1.5rem; }
.people { display: grid; grid-template-columns: minmax(0, 1fr); gap: 1.75rem; align-content: start; }

/* In one column, the ring comes after the people, who would otherwise be a long way down. */
aside { display: contents; }
.ring { order: 1; }

/* On a wide screen, the panel stays in sight while the lists scroll past it. */
@media screen and (min-width: 62rem) {
  .finder { grid-template-columns: minmax(0, 1fr) clamp(26rem, 36vw, 31rem); grid-template-rows: auto 1fr; }

  .part { padding: 0; border: 0; border-radius: 0; }
  .ring { margin-top: 0.8rem; padding-top: 0.4rem; border-top: 1px solid var(--border); }

  aside {
    display: block;
    grid-area: 1 / 2 / 3;
    align-self: start;
    position: sticky;
    top: 0.75rem;
    max-height: calc(100dvh - 1.5rem);
    overflow-y: auto;
  }
}

.set-aside p { margin: 0 0 0.5rem; }
