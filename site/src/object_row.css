.sources { margin: 0.2rem 0 0; padding: 0 0 0 0.75rem; border-inline-start: 2px solid var(--border); list-style: none }
.sources > li { margin: 0; color: var(--muted-foreground); font-size: 0.875rem }
.recall { display: inline-flex; gap: 0.45rem; align-items: center; font-size: 0.875rem }
