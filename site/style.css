@import "stet/look";

@palette { color: #0e6f68; gray: warm }

/* What several views share is here. Each view's own styles are in the sheet beside it. */
:root {
  --font-heading: "Iowan Old Style", Charter, Georgia, "Liberation Serif", serif;
  --desk: light-dark(#f5f2ea, #131211);
  --seated: light-dark(#0e6f68, #4fc7ba);
  --conflict: light-dark(#c2362b, #ff8a7e);
}

html, body { background: var(--desk); }
body { overflow-wrap: anywhere; }
h2 { font-family: var(--font-heading); font-size: 1.35rem; }
[tabindex="-1"]:focus { outline: none; }

.tie-employer { --tie: light-dark(#a35c00, #f0ae52); }
.tie-joint_work { --tie: light-dark(#2563b8, #7fb2f7); }
.tie-mentoring { --tie: light-dark(#9440ad, #d79bea); }

.paper {
  --background: var(--card);
  padding: 1rem 1.1rem;
  border: 1px solid var(--border);
  border-radius: 0.9rem;
  background: var(--card);
}

.section-title { display: flex; flex-flow: row wrap; align-items: baseline; gap: 0 0.75rem; margin-bottom: 0.6rem; }
.section-title > * { margin: 0; }
.section-title p { color: var(--muted-foreground); }

.tags { display: flex; flex-wrap: wrap; gap: 0.25rem; }

.tag {
  display: inline-flex;
  align-items: center;
  gap: 0.25rem;
  padding: 0.1rem 0.45rem;
  border-radius: 1rem;
  background: var(--secondary);
  color: var(--muted-foreground);
  font-size: 0.75rem;
  white-space: nowrap;
}

.tag.wanted { background: var(--selected); color: var(--primary-text); }

.notice { margin: 0; padding: 0.6rem 0.8rem; border-radius: 0.6rem; background: var(--warning-soft); }
