.report {
  display: grid;
  grid-template-columns: minmax(0, 1fr);
  gap: 1.4rem;
  width: 100%;
  max-width: 50rem;
  padding-top: 1.8rem;
  border-top: 1px solid var(--line);
}

.report :global(:is(table, thead, tr, th, td)) { background: none }

.story { font-size: 1rem }
small { text-align: center; color: var(--dim); text-wrap: balance }

@media (max-width: 40rem) {
  .report :global(:is(th, td):nth-child(2)) { display: none }
}
