.link-bar { position: sticky; bottom: 1rem; z-index: 2; padding: 0.75rem 1rem; border-color: var(--primary); box-shadow: 0 6px 24px rgb(0 0 0 / 0.15) }
.link-bar > p { flex: 1 1 12rem; display: -webkit-box; -webkit-box-orient: vertical; -webkit-line-clamp: 2; overflow: hidden; overflow-wrap: anywhere }

/* On a phone the navigation is along the bottom. */
@media (max-width: 48rem) {
  .link-bar { bottom: 4.5rem; justify-content: end }
  .link-bar > p { flex-basis: 100% }
}
