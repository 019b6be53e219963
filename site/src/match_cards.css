.match { display: grid; gap: 0.2rem }
.match > .row { margin-top: 0.35rem }
