.masthead, main {
  max-width: 86rem;
  margin-inline: auto;
  padding: 1rem clamp(0.75rem, 2.5vw, 2rem);
}

main { padding-block: 0 4rem; }
main :global([role="tabpanel"]) { margin: 0; padding: 0; }

.masthead { display: flex; flex-wrap: wrap; align-items: center; gap: 0.75rem; }
.masthead hgroup { flex: 1 1 14rem; display: block; }
.masthead h1 { margin: 0; font-size: 1.45rem; line-height: 1.2; }
.masthead p { margin: 0; color: var(--muted-foreground); font-size: 0.85rem; }

.mark { width: 2.5rem; height: 2.5rem; fill: var(--seated); }
.mark polygon { fill-opacity: 0.15; }

.notice { margin-bottom: 1rem; }

@media (max-width: 40rem) {
  .masthead { gap: 0.25rem 0.75rem; padding-top: 0.6rem; }
  .masthead h1 { font-size: 1.2rem; }
  .masthead p { display: none; }
  .masthead :global([role="tablist"]) { flex: 1 1 100%; justify-content: space-between; gap: 0; }
  .masthead :global([role="tab"]) { font-size: 0.8rem; }
  .mark { width: 2rem; height: 2rem; }
}
