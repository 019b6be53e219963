/* Ten columns have to fit across a laptop's screen, and a sheet of paper. */
@media screen and (min-width: 48.01rem) {
  .sheet :global(:is(th, td)) { padding-inline: 0.45rem; font-size: 0.875rem }
}

.printout { width: 100%; font-size: 8pt }
.printout :is(th, td) { padding: 0.3em 0.4em; font-size: inherit; vertical-align: top }
.printout tr { break-inside: avoid }
.printout td.wording { min-width: 6.5em }
@media screen {
  .printout { display: none }
}

.stats { display: flex; flex-wrap: wrap; break-inside: avoid }
.stats > div { flex: 1 0 auto }
.stats dd { font-size: 1.5rem }
