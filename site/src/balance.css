/* A long figure takes a line of its own on a phone. */
.stats { display: flex; flex-wrap: wrap }
.stats > div { flex: 1 0 auto }
.stats dd { font-size: min(2rem, 6vw) }
form.row { max-width: 26rem }
