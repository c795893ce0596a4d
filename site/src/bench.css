h1 em { color: hsl(var(--hue) 85% 78%) }

hgroup { width: 100% }

.progress {
  display: flex;
  width: min(30rem, 100%);
  margin: 0.2rem auto 0;
  padding: 0;
  list-style: none;
}

.progress li {
  display: grid;
  flex: 1 0 auto;
  min-width: min(2rem, 11.5%);
  margin: 0;
  padding: 0.2rem 0;
  border-bottom: 2px solid var(--line);
  font-size: min(0.8rem, 2.9vw);
  line-height: 1.35;
  white-space: nowrap;
  color: var(--dim);
}

.progress b { font-size: min(0.9rem, 5vw); color: hsl(var(--hue) 80% 78%) }
.progress [aria-current=step] { border-color: hsl(var(--hue) 85% 70%); color: var(--ivory) }

/* Neither button's size depends on its words, or on a press, so nothing moves when a pour starts. */
.controls { container-type: inline-size; display: grid; grid-template-columns: minmax(0, 1fr) max(5.5rem, 28%); gap: 0.6rem; width: min(24rem, 100%) }
.controls button.grand { min-width: 0; padding-inline: 0.5rem; scale: none; transform: none }

.listen, .pour, .ease { touch-action: none; -webkit-touch-callout: none; transition: box-shadow 0.4s }
.pour.held { box-shadow: 0 0 2.5rem rgb(240 198 116 / 0.5) }
.ease { border: 1px solid var(--dim) }
.ease[aria-pressed=true] { background: var(--ivory); color: var(--night); box-shadow: 0 0 2.5rem rgb(244 238 224 / 0.4) }
kbd { border: 1px solid; background: none; box-shadow: none; color: inherit; opacity: 0.7 }

@media (hover: none) {
  kbd { display: none }
}

/* Beside Ease, a small window's pour button has no room to name its key. */
@container (max-width: 21rem) {
  .pour kbd { display: none }
}

/* Zoomed in, or with large text, there's no room for Ease beside it at all. */
@container (max-width: 17rem) {
  .controls button { grid-column: 1 / -1 }
}
