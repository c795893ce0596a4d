// A chart of how the tuning strayed from the pure scale, in the order that the glasses were poured.
import ./glass { Glass }
import ./recital
import ./scale { Pitch, cent, glass_count }
import ./wording

// Heights are in pixels and widths are in percent, so that the words keep their size on a phone.
const plot_top = 40.0
const plot_height = 160.0

// The drifts at the top and the bottom of the plot.
data Axis { highest: Pitch, lowest: Pitch }

// It always covers five cents each way, so that a fine set doesn't look wild.
fn axis_for(glasses: [Glass]) -> Axis {
  var axis = Axis { highest: 5 * cent, lowest: -5 * cent }
  for glass in glasses {
    axis.highest = max(axis.highest, glass.drift())
    axis.lowest = min(axis.lowest, glass.drift())
  }

  axis
}

fn Axis.y(self, drift: Pitch) -> F64 {
  (plot_top + plot_height * F64(@highest - drift) / F64(@highest - @lowest)).round_to(1)
}

fn x(turn: Int) -> F64 { max(0.0, (F64(turn) + 0.5) * 100.0 / F64(glass_count)) }

pub view DriftChart(glasses: [Glass]) {
  live axis = axis_for(glasses)

  <figure>
    <svg role="img" aria-label="A chart of the drift, whose figures are in the table below">
      <line class="pure" x2="100%" y1={@axis.y(0)} y2={@axis.y(0)}/>
      <text class="side" y="12">"↑ sharp"</text>
      <text class="side" y="238">"↓ flat"</text>
      for turn, glass in glasses key turn { <Step turn={turn} glass={glass} axis={@axis}/> }
    </svg>
    <figcaption>
      <span class="key-pure">"The pure scale"</span>
      <span class="key-inherited">"Inherited from the last glass"</span>
      <span class="key-slip">"This pour's own slip"</span>
    </figcaption>
  </figure>
}

view Step(turn: Int, glass: Glass, axis: Axis) {
  live (start, end) = (axis.y(glass.inherited_drift()), axis.y(glass.drift()))
  live is_heard = recital.ring.running_for(glass.note) and recital.playing != :perfect_set

  <g class="step note-{glass.note.name}" class.heard={@is_heard}>
    <line class="inherited" x1="{x(turn - 1)}%" x2="{x(turn)}%" y1={@start} y2={@start}/>
    <line class="slip" x1="{x(turn)}%" x2="{x(turn)}%" y1={@start} y2={@end}/>
    <circle cx="{x(turn)}%" cy={@end} r="6"/>
    <text class="drift" x="{x(turn)}%" y={if @end > @start { @end + 23.0 } else { @end - 14.0 }}>
      {wording.signed(glass.drift())}
    </text>
    <text class="name" x="{x(turn)}%" y="260">{glass.note.label}</text>
  </g>
}
