.evidence {
  margin: 0;
  padding-inline-start: 0.6rem;
  border-inline-start: 3px solid var(--tie);
  color: var(--muted-foreground);
  font-size: 0.82rem;
  line-height: 1.45;
}

.evidence b { color: var(--tie); font-weight: 600; white-space: nowrap; }
.evidence.uncounted { border-color: var(--border); }
.evidence.uncounted b { color: inherit; }

.name { width: auto; min-height: 0; padding: 0; font-weight: 600; text-align: start; white-space: normal; cursor: pointer; text-decoration: underline dotted var(--input); text-underline-offset: 0.2em; }
.name:hover { color: var(--primary-text); text-decoration: underline; }

.decline { color: var(--muted-foreground); font-size: 0.78rem; font-weight: 400; }
