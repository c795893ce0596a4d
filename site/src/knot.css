polygon {
  fill: none;
  stroke: color-mix(in oklab, #ffdf9a calc(var(--calm) * 100%), #7f8fd6);
  stroke-width: calc(0.8px + var(--calm) * 1px);
  stroke-linejoin: round;
}

.halo { fill: url(#halo); opacity: calc(var(--calm) * var(--calm)) }
