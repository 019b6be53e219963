.sources { margin: 0.2rem 0 0; padding: 0 0 0 0.75rem; border-inline-start: 2px solid var(--border); list-style: none }
.sources > li { margin: 0; color: var(--muted-foreground); font-size: 0.875rem }
.recall { display: inline-flex; gap: 0.45rem; align-items: center; font-size: 0.875rem }
.sources button { margin-inline-start: 0.6rem; font-size: inherit }
.object { align-items: baseline }
.object > input { align-self: start; margin-top: 0.2rem }
.object-name { font-size: 1rem; font-weight: 600 }
.ticked { background: var(--tint); box-shadow: -0.5rem 0 var(--tint), 0.5rem 0 var(--tint) }
.whole-object button:first-child { margin-inline: 0 0.6rem }
