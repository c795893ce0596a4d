// The throb, made visible. One glass swings a point of light across and the other swings it up and
// down, as Lissajous did with tuning forks. The knot that it traces is still when they're in tune.
import math { tau }
import ./scale { Interval }

const radius = 58.0
const strand_count = 6
const points_per_strand = 140

// A screen can't show a fast throb, and might make one look still, so the knot has a top speed.
const top_rate = 4.0

fn shown_rate(throb_rate: F64) -> F64 { throb_rate * top_rate / throb_rate.hypot(top_rate) }

// How much of a throb the strands are spread over. A fast one is a blur, and a still one is a line.
fn spread(throb_rate: F64) -> F64 { throb_rate / (throb_rate.abs() + 10.0) }

// `phase` counts throbs, and the figure is the same after each whole one.
fn strand(interval: Interval, phase: F64) -> Text {
  (across, up) = (F64(interval.own_harmonic), F64(interval.reference_harmonic))
  points = List.filled_by(points_per_strand, i => {
    angle = tau * F64(i) / F64(points_per_strand)
    x = radius * (across * angle).sin()
    y = radius * (up * angle + tau * phase / across).sin()
    "{x.to_fixed(1)},{y.to_fixed(1)}"
  })

  points.join(" ")
}

pub view Knot(interval: Interval, throb_rate: F64) {
  var phase = 0.2
  live blur = spread(throb_rate)
  live rate = shown_rate(throb_rate)

  task turn {
    if Window.matches_media("(prefers-reduced-motion: reduce)") { return }
    var last_frame = await Window.next_frame()
    loop {
      now = await Window.next_frame()
      @phase = (@phase + @rate * min(now - last_frame, 50.0) / 1000.0).floor_mod(1.0)
      last_frame = now
    }
  }

  <g class="knot" style.--calm={1.0 - @blur.abs()}>
    <circle class="halo" r={radius * 1.7}/>
    for i in 0..strand_count {
      age = F64(i) / F64(strand_count)
      <polygon points={strand(interval, @phase - age * @blur)} opacity={1.0 - age}/>
    }
    <radialGradient id="halo">
      <stop offset="0" stop-color="#f0c674" stop-opacity="0.4"/>
      <stop offset="1" stop-color="#f0c674" stop-opacity="0"/>
    </radialGradient>
  </g>
}
