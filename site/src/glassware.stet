// Draws a glass. The middle of its foot is at the origin, and its color comes from `--hue`.
import ./jug { Water }
import ./outline { Outline, Ring, flattening }

// The gradients that every glass shares. The page draws these once.
pub view Gradients() {
  <svg class="gradients" aria-hidden="true">
    <linearGradient id="sheen">
      <stop offset="0" stop-color="white" stop-opacity="0.26"/>
      <stop offset="0.25" stop-color="white" stop-opacity="0.04"/>
      <stop offset="0.7" stop-color="white" stop-opacity="0.02"/>
      <stop offset="1" stop-color="white" stop-opacity="0.18"/>
    </linearGradient>
    <linearGradient id="depth" x2="0" y2="1">
      <stop offset="0" stop-color="#060a18" stop-opacity="0"/>
      <stop offset="1" stop-color="#060a18" stop-opacity="0.5"/>
    </linearGradient>
  </svg>
}

pub view Wineglass(outline: Outline, water: Water, is_singing: Bool = false) {
  live bowl = outline.path_up_to(outline.rim())
  live stem = outline.bottom().height

  <g class="wineglass" class.singing={is_singing}>
    <ellipse class="cast-light" cx="8" cy="5" rx="56" ry="9"/>
    <Circle class="foot" ring={Ring { radius: 38, height: 0 }}/>
    <path
      class="stem"
      d="M -16 -1 Q -2.5 -4 -2.5 -18 V {10.0 - @stem} L -4 {-@stem} H 4 L 2.5 {10.0 - @stem} V -18 Q 2.5 -4 16 -1 Z"
    />
    <Circle class="mouth" ring={outline.rim()}/>
    if water > 0 {
      <Contents outline={outline} surface={outline.surface(water)}/>
    }
    <path class="bowl" d={@bowl}/>
    <path fill="url(#sheen)" d={@bowl}/>
    <path class="gleam" d={outline.gleam()}/>
    <Circle class="rim" ring={outline.rim()}/>
    for wave in 0..3 { <Circle class="wave wave-{wave}" ring={outline.rim()}/> }
  </g>
}

view Contents(outline: Outline, surface: Ring) {
  live body = outline.path_up_to(surface)

  <path class="water" d={@body}/>
  <path fill="url(#depth)" d={@body}/>
  <Circle class="surface" ring={surface}/>
  <Circle class="ripple" ring={surface}/>
}

view Circle(ring: Ring, ...ellipse) {
  <ellipse cy={-ring.height} rx={ring.radius} ry={ring.radius * flattening} .../>
}
