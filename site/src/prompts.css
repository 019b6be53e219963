aside { border-color: transparent; background: var(--tint) }
.prompt { min-height: 4.2em; font-family: var(--font-heading); font-size: 1.35rem; line-height: 1.35 }
button:not(.ghost) { background: var(--card) }
