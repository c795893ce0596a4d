h1 { font-size: clamp(2.3rem, 6.5vw, 4.2rem) }
h1 em { color: var(--gold) }

.how {
  display: grid;
  gap: 1rem 2.5rem;
  width: 100%;
  max-width: 66rem;
  margin: 0;
  padding: 1.4rem 0 0;
  border-top: 1px solid var(--line);
  list-style: none;
  color: var(--dim);
  text-align: center;
}

.how li { margin: 0 }
.how b { display: block; font: 1.2rem/1.6 var(--font-heading); color: var(--ivory) }

@media (min-width: 34rem) {
  .how { grid-template-columns: repeat(2, 1fr) }
}

@media (min-width: 62rem) {
  .how { grid-template-columns: repeat(4, 1fr) }
}
