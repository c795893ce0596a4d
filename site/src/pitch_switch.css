/* It takes a line of its own under the buttons that it goes with. */
.pitch { display: flex; flex-wrap: wrap; align-items: center; justify-content: center; gap: 0 0.75rem; width: 100% }

label { align-content: center; row-gap: 0; min-height: 2.75rem; font-size: 0.95rem; cursor: pointer }
small { color: var(--dim) }
