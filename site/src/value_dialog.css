.remembered { margin: 0; padding: 0 0 0 0.75rem; border-inline-start: 2px solid var(--border); font-size: 0.875rem; list-style: none }
.remembered > li { margin: 0 }
.figures { display: grid; grid-template-columns: 1fr 2fr; gap: 0.75rem }
