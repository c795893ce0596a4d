/* It's as wide for either example, so that its neighbors stay put. */
.buttons button.other { width: 10.5rem }

/* On a phone, the examples share a low row under Start tuning. */
@media (max-width: 40rem), (max-height: 32rem) {
  .buttons { gap: 0.5rem; max-width: 18rem }
  .buttons button.grand { min-height: 2.75rem }
  .buttons button.primary { width: 100% }
  .buttons button.lesser { flex-grow: 1; padding-inline: 1rem }
}
