.ranking { display: grid; gap: 0.75rem; padding: 0; list-style: none }
.ranking > li { display: grid; grid-template-columns: auto minmax(0, 1fr) auto auto; gap: 0.75rem 1.25rem; align-items: center; margin: 0 }
.ranking .stack { --gap: 0.5rem }
.ranking h2 { font-family: var(--font-heading); overflow-wrap: anywhere }
.ranking h2 > a { color: inherit; text-decoration: none }
.ranking h2 > a:hover { text-decoration: underline }

@media (max-width: 48rem) {
  .ranking > li { grid-template-columns: minmax(0, 1fr) auto }
  .ranking > li > :global(.emblem) { display: none }
  .ranking .stack { grid-column: 1 / -1 }
}
