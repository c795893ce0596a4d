.settling { pointer-events: none }

h1 { font-size: clamp(1.8rem, 4.5vw, 2.8rem) }
.score b { font: 1.7rem/1 var(--font-heading); color: var(--gold) }
.best { color: var(--dim) }

.programme { display: grid; gap: 0.7rem; text-align: center }
.programme p { color: var(--dim) }
.programme button { font-size: 0.92rem }
.play { min-width: 10.5rem }

/* The tunes may run into the screen's margins, and wrap only when that isn't enough. */
.segmented { flex-wrap: wrap; max-width: calc(100% + 1.5rem) }

@media (max-width: 40rem) {
  .programme { font-size: 0.85rem }
  .programme button { padding-inline: 0.5rem; font-size: 0.8rem }
  .play { min-width: 9.5rem }
}
