.match { display: grid; grid-template-columns: 1fr; gap: 0.2rem }
.match > .row { margin-top: 0.35rem }
.match > p { display: flex; gap: 0.75rem; justify-content: space-between; align-items: baseline; margin: 0 }
.match small { flex: none; max-width: 45%; text-align: end }
.candidate { font-weight: 600 }
.card { --gap: 0.5rem }
