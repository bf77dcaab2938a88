.field { display: grid; gap: 0.375rem; min-width: 0; }
.heading { display: flex; justify-content: space-between; align-items: baseline; gap: 0.5rem; }
.heading small { line-height: 1; }

.pills { display: flex; flex-wrap: wrap; gap: 0.3rem; }
.pills button { min-height: 1.9rem; padding: 0 0.55rem; border-radius: 1rem; font-size: 0.78rem; }

.pills [aria-pressed="true"] {
  border-color: var(--primary);
  background: var(--primary);
  color: var(--primary-foreground);
}

.form-dialog { width: 32rem; }
.form-dialog h2 { margin: 0; }
.removal { margin-inline-end: auto; color: var(--destructive); }
