h1 em { color: hsl(var(--hue) 85% 78%) }

hgroup { width: 100% }

.progress {
  display: flex;
  width: min(30rem, 100%);
  margin: 0.2rem auto 0;
  padding: 0;
  list-style: none;
}

.progress li {
  display: grid;
  flex: 1 0 auto;
  min-width: 2rem;
  margin: 0;
  padding: 0.2rem 0;
  border-bottom: 2px solid var(--line);
  font-size: min(0.8rem, 2.9vw);
  line-height: 1.35;
  white-space: nowrap;
  color: var(--dim);
}

.progress b { font-size: 0.9rem; color: hsl(var(--hue) 80% 78%) }
.progress [aria-current=step] { border-color: hsl(var(--hue) 85% 70%); color: var(--ivory) }

.pour { touch-action: none; -webkit-touch-callout: none; transition: scale 0.2s, box-shadow 0.4s }
.pour.held { scale: 0.97; box-shadow: 0 0 2.5rem rgb(240 198 116 / 0.5) }
.pour kbd { border: 1px solid; background: none; box-shadow: none; color: inherit; opacity: 0.7 }

@media (hover: none) {
  .pour kbd { display: none }
}
