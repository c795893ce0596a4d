.shelf {
  display: grid;
  grid-template-columns: repeat(8, 1fr);
  width: 100%;
  max-width: min(66rem, 150dvh);
}

.place { display: grid; justify-items: center; padding: 0 0 0.3rem; border-radius: 1rem; text-align: center }
.place:hover { background: radial-gradient(closest-side, hsl(var(--hue) 80% 70% / 0.14), transparent) }
.place svg { width: 100%; overflow: visible }
.name { font: italic 1.15rem var(--font-heading); color: hsl(var(--hue) 70% 82%) }

@media (max-width: 40rem) {
  .shelf { grid-template-columns: repeat(4, 1fr); max-width: 22rem }
  .name { font-size: 1rem }
}
