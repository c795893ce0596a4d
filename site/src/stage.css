/* The picture takes whatever height the words and buttons leave. */
.stage { position: relative; flex: 1; width: 100%; min-height: 13rem; max-height: min(42rem, 85vw) }
svg { position: absolute; width: 100%; height: 100%; overflow: visible; pointer-events: none }

.table { fill: url(#table) }
.note-maker { --hue: 42 }
text { font: italic 17px var(--font-heading); text-anchor: middle; fill: hsl(var(--hue) 70% 82%) }

@media (max-width: 40rem) {
  text { font-size: 21px }
}
