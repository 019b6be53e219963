.room-heading { display: flex; flex: 1 1 20rem; gap: 1rem; align-items: start }
