@import "stet/look";

/* People come here after a fire, so the colors are quiet ones, with nothing of flame in them. */
@palette { color: #3f6b5e; gray: warm }

:root {
  --font-heading: "Iowan Old Style", "Palatino Linotype", Palatino, Georgia, serif;
  --font-size: 16px;
  --radius: 10px;
  --background: light-dark(#faf8f3, #171816);
  --alone: light-dark(#8a63b8, #bfa0e6);
  --tint: color-mix(in oklab, var(--primary) 11%, var(--background));
}

h1 { font-size: 2rem; font-weight: 600; overflow-wrap: anywhere }
h2 { font-size: 1.25rem; font-weight: 600 }
hgroup > p { max-width: 44rem }
main.flow > :is(hgroup, header) { margin-bottom: 1.5rem }
main.flow section { border-top: 1px solid var(--border) }
ul.list > li { column-gap: 0.75rem }
h2 > .badge { font-size: 0.85rem; vertical-align: 0.15em }
.brand { font-family: var(--font-heading); font-size: 1.1rem }

/* An icon in a soft square, which stands for a house or a room. */
.emblem {
  display: grid;
  flex: none;
  place-items: center;
  width: 2.75rem;
  height: 2.75rem;
  border-radius: var(--radius);
  background: var(--tint);
  color: var(--primary-text);
}
.emblem > svg { width: 1.4rem; height: 1.4rem }

.sign-in { width: 100%; max-width: 24rem; margin-inline: auto }
.signed-out { visibility: hidden }
.sign-in-again { width: 26rem; border: 0; background: none; box-shadow: none }
.sign-in-again[open] { display: grid; gap: 1rem }
.sign-in-again > .row { order: -1 }
.sign-in-again::backdrop { background: var(--background) }
fieldset[name=code] { display: contents }

/* A form whose fields and buttons share a line. */
form.row { flex: 1; align-items: end; max-width: none }
form.row > div { flex: 1 1 10rem }
form.row > button { align-self: end }

/* A main column with a narrow one beside it, which comes first on a phone. */
.with-aside { display: grid; grid-template-columns: minmax(0, 1fr); gap: 1.25rem 2.5rem; align-items: start }
@media (min-width: 60rem) {
  .with-aside { grid-template-columns: minmax(0, 1fr) 21rem }
  .with-aside > :first-child { order: 1 }
}

.wording { min-width: 0; overflow-wrap: anywhere }
dialog p { overflow-wrap: anywhere }

/* One object. It's hollow if only one person remembered it, so color isn't the only sign. */
.dot { display: inline-block; flex: none; width: 0.8rem; height: 0.8rem; border-radius: 50%; background: var(--primary-text) }
.dot.alone { border: 2px solid var(--alone); background: none }
.share { color: var(--alone); font-size: 1.75rem; font-weight: 600; font-variant-numeric: tabular-nums }

@media print {
  :root { --background: white }
  .screen-only { display: none !important }
}
