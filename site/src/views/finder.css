.finder { display: grid; grid-template-columns: minmax(0, 1fr); gap: 1.25rem 1.5rem; }
.people { display: grid; grid-template-columns: minmax(0, 1fr); gap: 1.75rem; align-content: start; }

/* On a wide screen, the panel stays in sight while the lists scroll past it. */
@media screen and (min-width: 62rem) {
  .finder { grid-template-columns: minmax(0, 1fr) clamp(26rem, 36vw, 31rem); grid-template-rows: auto 1fr; }

  aside {
    grid-area: 1 / 2 / 3;
    align-self: start;
    position: sticky;
    top: 0.75rem;
    max-height: calc(100dvh - 1.5rem);
    overflow-y: auto;
  }
}

.set-aside p { margin: 0 0 0.5rem; }
