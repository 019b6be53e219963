.line-name { font-weight: 500; text-align: start; white-space: normal }
.line-name > :global(svg) { display: inline; width: 0.8rem; height: 0.8rem; margin-inline-start: 0.4rem; color: var(--muted-foreground) }
button.line-name:hover { color: var(--primary-text) }
.line-badge { margin-inline-start: 0.25rem }
.wording > small { display: block }
