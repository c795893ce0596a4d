figure { width: 100%; margin: 0 }
svg { width: 100%; height: 268px; overflow: visible }

.pure { stroke: var(--gold); stroke-opacity: 0.7 }
.inherited { stroke: var(--dim); stroke-width: 1.5; stroke-dasharray: 3 4 }
.slip { stroke: hsl(var(--hue) 75% 62% / 0.6); stroke-width: 12 }
circle { fill: hsl(var(--hue) 85% 76%); stroke: hsl(var(--hue) 90% 75% / 0); stroke-width: 16; transition: stroke 0.5s }
.heard circle { stroke: hsl(var(--hue) 90% 75% / 0.45); transition-duration: 60ms }

text { font-size: 0.8rem; fill: var(--dim) }
.drift { text-anchor: middle; fill: var(--ivory); stroke: var(--night); stroke-width: 4; paint-order: stroke }
.name { font: italic min(1.05rem, 3.6vw) var(--font-heading); text-anchor: middle; fill: hsl(var(--hue) 70% 82%) }

figcaption {
  display: flex;
  flex-wrap: wrap;
  justify-content: center;
  gap: 0.2rem 1.5rem;
  margin-top: 0.6rem;
  font-size: 0.82rem;
  color: var(--dim);
}

figcaption span::before { content: ""; display: inline-block; width: 1.4rem; margin-right: 0.5rem; vertical-align: middle }
.key-pure::before { border-top: 1px solid var(--gold) }
.key-inherited::before { border-top: 2px dashed var(--dim) }
figcaption .key-slip::before { width: 0.6rem; height: 1rem; background: hsl(205 75% 62% / 0.7) }
