.details-hint { flex-basis: 100% }
