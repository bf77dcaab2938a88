.change { display: grid; grid-template-columns: minmax(0, 1fr); gap: 0.75rem; padding-top: 0.7rem; container-type: inline-size; }

.docket { display: flex; flex-wrap: wrap; gap: 0.25rem; padding-bottom: 0.6rem; border-bottom: 1px solid var(--border); }
.docket .end { margin-inline-start: auto; }
.entry { max-width: 100%; height: auto; white-space: normal; }
.entry[aria-pressed="true"] { background: var(--foreground); color: var(--background); }
.finished { color: var(--muted-foreground); }
.finished-entry { max-width: 26rem; height: auto; text-align: start; white-space: normal; }

.gist, .locked { margin: 0; }

.fields { display: grid; grid-template-columns: minmax(0, 1fr); gap: 0.75rem; }
.cover { display: none; }

@media screen and (max-width: 40rem) {
  .cover { display: grid; grid-template-columns: minmax(0, 1fr) auto; align-items: start; gap: 0.75rem; font-size: 0.85rem; }
  .folded { display: none; }
}

.particulars { display: grid; grid-template-columns: repeat(2, minmax(0, 1fr)); gap: 0.75rem; align-items: start; }
.particulars > :first-child { grid-column: 1 / -1; }

@container (min-width: 36rem) {
  .particulars { grid-template-columns: minmax(0, 1fr) 9rem 9rem; }
  .particulars > :first-child { grid-column: auto; }
}
