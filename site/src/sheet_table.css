/* Ten columns have to fit across a laptop's screen, and a sheet of paper. */
@media screen and (min-width: 48.01rem) {
  .sheet :global(:is(th, td)) { padding-inline: 0.45rem; font-size: 0.875rem }
}

/* On a phone, a row's heading takes one line, and its description another. Its five figures, with
   their labels, then take two lines, or three if they're long. `phone_classes` in sheet_table.stet
   says which columns those are. */
@media screen and (max-width: 48rem) {
  div.sheet :global(tr:has(.wording)) { display: flex; flex-wrap: wrap; align-items: baseline; gap: 0 0.75rem }
  div.sheet :global(td:has(.wording)) { all: unset; min-width: 0; font-size: 0.875rem; line-height: 1.6 }
  div.sheet :global(td:has(.wording.leading)) { font-weight: 600 }

  /* These two end the first line and the second. */
  div.sheet :global(tr:has(.wording)::before), div.sheet :global(tr:has(.wording)::after) { all: unset; content: ""; width: 100% }
  div.sheet :global(tr:has(.wording)::before), div.sheet :global(tr > td:has(.wording.in-description)) { order: 1 }
  div.sheet :global(tr:has(.wording)::after) { order: 2 }
  div.sheet :global(tr > td:has(.wording.in-figures)) { order: 3 }

  div.sheet :global(td::before) { all: unset }
  div.sheet :global(td:has(.in-figures)::before) { content: attr(data-label) " "; color: var(--muted-foreground); font-size: 0.8rem }
}

.printout { width: 100%; font-size: 8pt }
.printout :is(th, td) { padding: 0.3em 0.4em; font-size: inherit; vertical-align: top }
.printout tr { break-inside: avoid }
.printout td.wording { min-width: 6.5em }
@media screen {
  .printout { display: none }
}

.stats { display: flex; flex-wrap: wrap; break-inside: avoid }
.stats > div { flex: 1 0 auto }
.stats dd { font-size: 1.5rem }
