.room-heading { display: flex; gap: 1rem; align-items: start }
