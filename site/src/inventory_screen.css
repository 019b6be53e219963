header p, .omissions, .stats dd { overflow-wrap: anywhere }
.omissions p { margin: 0.15rem 0 0 }
.stats { margin-bottom: 1.5rem }

/* On a phone all this is kept short, so that the first object is on the first screen. */
@media screen and (max-width: 48rem) {
  :global(main.flow) > header { display: grid; grid-template-columns: minmax(0, 1fr) auto; gap: 0.25rem 0.75rem; margin-bottom: 0.75rem }
  header > hgroup { display: contents }
  header p { grid-area: 2 / 1 / auto / -1; margin: 0; font-size: 0.875rem }
  .omissions { padding-block: 0.5rem; font-size: 0.875rem }
  .stats { display: flex; flex-wrap: wrap; justify-content: space-between; gap: 0 1rem; margin-block: 0.75rem }
  .stats > div { padding: 0; border: 0 }
  .stats dt { font-size: 0.875rem }
  .stats dd { font-size: 1.25rem }
}
