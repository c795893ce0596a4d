// The picture of a pour: the reference on the left, and the glass that's being tuned on the right.
import ./glass { Glass, Shape }
import ./glassware { Wineglass }
import ./hands { Finger, Jug }
import ./knot { Knot }
import ./outline
import ./scale { Standard }
import ./settings
import ./wording

const makers_water = 55_000

pub view Stage(
  glass: Glass,
  reference: Glass?,
  standard: Standard,
  plain_time: Int,
  is_eased: Bool,
) {
  live shape = glass.shape()
  live reference_shape: Shape? = reference?.shape()
  live own_outline = outline.of(@shape)
  live reference_outline = @reference_shape.map(outline.of) else outline.of_makers_glass()

  <div class="stage">
    <svg
      viewBox="-250 -340 500 385"
      role="img"
      aria-label="A {@shape.label} for {glass.note.label}, beside {wording.reference_name(reference)}"
    >
      <rect class="table" x="-3000" y="-34" width="6000" height="110"/>
      <g class="reference note-{reference?.note.name else "maker"}" transform="translate(-160 0)">
        <Wineglass
          outline={@reference_outline}
          water={reference?.water else makers_water}
          is_singing={true}
        />
        <Finger rim={@reference_outline.rim()} leans_left={true}/>
        <text y="34">{reference?.note.label else "The maker's glass"}</text>
      </g>
      <g class="own note-{glass.note.name}" transform="translate(160 0)">
        <Wineglass outline={@own_outline} water={glass.water} is_singing={true}/>
        <Jug
          plain_time={plain_time}
          is_eased={is_eased}
          surface={@own_outline.surface(glass.water)}
        />
        <Finger rim={@own_outline.rim()} keeps_aside={true}/>
        <text y="34">{glass.note.label}</text>
      </g>
      <g transform="translate(0 -128)">
        if not settings.is_ears_only {
          <Knot interval={glass.note.interval} throb_rate={glass.throb_rate(standard)}/>
        }
      </g>
      <linearGradient id="table" x2="0" y2="1">
        <stop offset="0" stop-color="#8f9bdc" stop-opacity="0.16"/>
        <stop offset="1" stop-color="#8f9bdc" stop-opacity="0"/>
      </linearGradient>
      <linearGradient id="skin" x2="0" y2="1">
        <stop offset="0" stop-color="#b9805f" stop-opacity="0"/>
        <stop offset="0.6" stop-color="#d39c7a"/>
      </linearGradient>
    </svg>
  </div>
}
