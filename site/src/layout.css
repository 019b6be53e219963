.account { min-width: 0; margin-inline-start: auto }
.account > :global(button) { max-width: 100% }
.own-name { overflow: hidden; text-overflow: ellipsis; white-space: nowrap }
.house-name { max-width: min(16rem, 55vw); overflow: hidden; text-overflow: ellipsis; white-space: nowrap }

/* Six sections with their icons would push the account menu off a tablet's screen. */
@media (min-width: 48.01rem) and (max-width: 68rem) {
  nav :global(svg) { display: none }
  .house-name { max-width: 12vw }
}

@media print {
  .shell > header { display: none }
}
