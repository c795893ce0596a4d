/* Notices hang in one column under the top bar, and stop short of the bench's buttons. */
.board, .under-board {
  /* Without anchor-size, this has to clear one row of the top bar, which is 3.2rem (top_bar.css). */
  --top: 3.5rem;
  --left: auto;
  --right: 0.75rem;

  /* This has to clear button.grand's 3.4rem, and the 2rem that .screen has under it (style.css). */
  --foot: 5.5rem;
  width: min(26rem, 100% - 1.5rem);
  font-size: 0.9rem;
}

.board { container-type: inline-size; position: fixed; z-index: 1; inset: var(--top) var(--right) auto var(--left); anchor-name: --board }

/* The widget sets a height of its own on the element. */
.under-board {
  --toasts-inset: var(--top) var(--right) auto var(--left);
  max-height: max(4rem, 100dvh - var(--top) - var(--foot)) !important;
  overflow-y: auto;
}

@supports (top: anchor-size(height)) {
  .board { --top: anchor-size(--top-bar height) }
  .under-board { --top: calc(anchor-size(--top-bar height) + anchor-size(--board height)) }
}

/* On a phone that's on its side, the buttons have the right half, and notices go over the stage.
   The 20.5rem is .fitted's 18rem column and 0.75rem gap and .screen's 1rem edge (style.css), and --left. */
@media (max-height: 32rem) and (min-width: 30rem) {
  .board, .under-board { --left: 0.75rem; --right: auto; --foot: 0px; width: min(50% - 1.5rem, 100% - 20.5rem) }
}

.under-board :global(.toast) { width: auto; margin: 0 0 0.5rem; box-shadow: none; font-size: inherit }

.board :global([role]) {
  display: flex;
  align-items: center;
  justify-content: space-between;
  gap: 0.5rem;
  margin: 0 0 0.5rem;
  padding: 0.5rem 0.5rem 0.5rem 0.9rem;
  border: 1px solid var(--dim);
  border-radius: var(--radius);
  background: var(--popover);
}

@container (max-width: 15rem) {
  .board :global([role]) { flex-wrap: wrap }
}
