.kinds { display: grid; grid-template-columns: repeat(auto-fill, minmax(10.5rem, 1fr)); gap: 0.6rem; width: 100% }
form.card { max-width: none }
.owed { margin: 0 }
