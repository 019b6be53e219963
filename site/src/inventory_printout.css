.printout { width: 100% }
.printout tr { break-inside: avoid }
.printout .room { break-after: avoid }
.printout .room > * { padding-top: 1.25rem; color: inherit; font-size: inherit; font-weight: 600 }
@media screen {
  .printout { display: none }
}
