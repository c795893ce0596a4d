/* The buttons keep to the end, so that none moves under a finger when Start over goes. */
header { display: flex; flex-wrap: wrap; align-items: center; justify-content: end; gap: 0.25rem; padding: 0.6rem 1.25rem; anchor-name: --top-bar }

.title { flex: 1; font: 1.2rem var(--font-heading) }
.title em { color: var(--gold) }

button { font-size: 0.9rem; color: var(--dim) }
button[aria-pressed=true] { color: var(--gold) }

@media (max-width: 40rem) {
  header { gap: 0; padding: 0.4rem 0.3rem }
  button { padding-inline: 0.6rem; font-size: 0.85rem }
  .title { display: none }
}

/* A small phone has room for the four buttons' words, but not for their icons too. */
@media (max-width: 28rem) {
  button { padding-inline: 0.45rem }
  button :global(svg) { display: none }
}
