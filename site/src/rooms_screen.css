.my-progress { max-width: 22rem; font-weight: 400 }
.tiles { display: grid; grid-template-columns: repeat(auto-fill, minmax(15rem, 1fr)); gap: 1rem; padding: 0; list-style: none }
.tiles > li { --gap: 0.6rem; position: relative; margin: 0; align-content: start }
.tiles > li:hover { border-color: var(--primary) }
.tiles h2 { font-family: var(--font-heading); overflow-wrap: anywhere }
.tiles a { color: inherit; text-decoration: none }

/* The room's link covers its whole tile. */
.tiles a::after { content: ""; position: absolute; inset: 0 }
.finished :global(.emblem) { background: var(--primary); color: var(--primary-foreground) }
.others { font-size: 0.875rem }
.others > p { margin: 0 }
