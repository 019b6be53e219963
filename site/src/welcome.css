.welcome {
  display: grid;
  grid-template-columns: repeat(auto-fit, minmax(min(20rem, 100%), 1fr));
  gap: 2rem 4rem;
  align-items: center;
  align-content: center;
  max-width: 62rem;
  min-height: 100dvh;
  margin-inline: auto;
  padding: 2rem 1.25rem;
}

h1 { font-size: clamp(2rem, 5vw, 2.75rem); line-height: 1.1 }
.lead { font-size: 1.125rem; color: var(--muted-foreground) }
ol { display: grid; gap: 0.9rem; padding-inline-start: 1.4rem; color: var(--muted-foreground) }
li::marker { color: var(--primary-text); font-weight: 600 }
li > strong { display: block; color: var(--foreground) }
