/* The water turns back as far as the jug turns, so that it stays level. */
.jug, .jug-water { transition: transform 0.4s ease-in-out }
.jug { transform: translate(-72px, -62px) rotate(8deg) }
.jug-water { transform: rotate(-8deg) translateY(30px); fill: hsl(var(--hue) 85% 64% / 0.7) }
.tipped { transform: translate(0, 0) rotate(58deg) }
.tipped .jug-water { transform: rotate(-58deg) translateY(0) }
.tipped.eased { transform: translate(0, 0) rotate(42deg) }
.tipped.eased .jug-water { transform: rotate(-42deg) translateY(0) }

.jug-wall { fill: hsl(210 50% 80% / 0.07); stroke: hsl(210 50% 90% / 0.7); stroke-width: 1.3; stroke-linejoin: round }
.handle { fill: none; stroke: hsl(210 50% 88% / 0.4); stroke-width: 6 }

.stream { fill: none; stroke: hsl(var(--hue) 90% 70%); stroke-linecap: round }
.glints { stroke: hsl(var(--hue) 90% 90%); stroke-dasharray: 9 21 }
.splash { stroke: white; stroke-width: 1; transform-box: fill-box; transform-origin: center }

.across { transform: translateX(var(--reach)) }
.nail { fill: rgb(255 236 226 / 0.6) }
.creases { fill: none; stroke: rgb(110 60 45 / 0.35); stroke-linecap: round }

@media (prefers-reduced-motion: reduce) {
  .glints { display: none }
}

@media (prefers-reduced-motion: no-preference) {
  .splash { animation: splash 0.4s ease-out infinite }
  .across { animation: across 1.4s cubic-bezier(0.37, 0, 0.63, 1) infinite alternate }
  .along { animation: along 1.4s cubic-bezier(0.37, 0, 0.63, 1) -0.7s infinite alternate }
  .aside .across { animation-name: aside; animation-duration: 0.7s }
}

@keyframes splash { from { transform: scale(0.2) } to { opacity: 0 } }
@keyframes across { to { transform: translateX(calc(-1 * var(--reach))) } }
@keyframes aside { to { transform: translateX(calc(0.65 * var(--reach))) } }

@keyframes along {
  from { transform: translateY(calc(-1 * var(--reach))) }
  to { transform: translateY(var(--reach)) }
}
