form.row { flex: 1; align-items: end; max-width: none }
form.row > :global(div) { flex: 1 1 10rem }
