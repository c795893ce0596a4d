.gradients { position: absolute; width: 0; height: 0 }

.wineglass {
  --edge: hsl(var(--hue) 55% 88% / 0.7);
  stroke-width: 1.2;
  stroke-linejoin: round;
}

.cast-light { fill: hsl(var(--hue) 85% 60% / 0.2); filter: blur(5px); transition: fill 1s }
.foot, .stem { fill: hsl(var(--hue) 50% 82% / 0.22); stroke: var(--edge); stroke-opacity: 0.7 }
.mouth { fill: hsl(var(--hue) 50% 80% / 0.07) }
.bowl { fill: hsl(var(--hue) 60% 70% / 0.08); stroke: var(--edge) }
.gleam { fill: none; stroke: rgb(255 255 255 / 0.4); stroke-width: 3; stroke-linecap: round }
.rim { fill: none; stroke: var(--edge); stroke-width: 1.8; transition: stroke 1s }
.water { fill: hsl(var(--hue) 72% 58% / 0.62); transition: fill 1s }
.surface { fill: hsl(var(--hue) 75% 74% / 0.7); stroke: hsl(var(--hue) 80% 90% / 0.7) }

.wave, .ripple {
  fill: none;
  stroke: hsl(var(--hue) 90% 85%);
  opacity: 0;
  transform-box: fill-box;
  transform-origin: center;
}

.singing * { transition-duration: 80ms }
.singing .rim { stroke: white }
.singing .water { fill: hsl(var(--hue) 90% 64% / 0.85) }
.singing .cast-light { fill: hsl(var(--hue) 90% 62% / 0.5) }

@media (prefers-reduced-motion: no-preference) {
  .singing .wave { animation: spread 1.8s ease-out infinite }
  .singing .wave-1 { animation-delay: 0.6s }
  .singing .wave-2 { animation-delay: 1.2s }
  .singing .ripple { animation: ripple 0.9s linear infinite }
}

@keyframes spread {
  from { opacity: 0.6 }
  to { transform: scale(1.9) }
}

@keyframes ripple {
  from { opacity: 0.8 }
  to { transform: scale(0.2) }
}
