.tick-and-name { display: flex; gap: 0.75rem }
.tick-and-name > :global(input) { flex: none; margin-top: 0.1rem }
.inventory :global(tr:has(:checked)) { --row-background: var(--tint) }

/* Whatever is too long for its cell wraps, even a room's heading or an amount. */
.inventory :global(:is(td, td *)) { white-space: normal; overflow-wrap: anywhere }
.inventory :global(button[aria-expanded]) { max-width: calc(100% - 1.5rem); height: auto; text-align: start }
.inventory :global(:is(.badge, button[aria-expanded] > :last-child)) { flex: none; white-space: nowrap }

/* The object's name gets the room that the figures don't need. */
@media screen and (min-width: 48.01rem) {
  .inventory :global(th[aria-label="Quantity"]) { width: 6.5rem }
}
@media screen and (min-width: 60rem) {
  .inventory :global(th:is([aria-label="Quantity"], [aria-label="Each"], [aria-label="Total"])) { width: 8.5rem }
  .inventory :global(th[aria-label="Remembered by"]) { width: 15rem }
}
