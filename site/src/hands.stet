// What's held over the glasses: the jug, and a wet finger. Both are placed from a glass's foot.
import ./jug
import ./outline { Ring, flattening }

// The jug is drawn upright, with its spout at the origin.
const jug_outline =
  "M 0 0 L -74 -4 C -62 24 -92 46 -84 78 Q -80 94 -62 94 H -30 Q -12 94 -8 78 C -1 50 -30 28 0 0 Z"

const spout_x = -22.0
const spout_y = -256.0

pub view Jug(plain_time: Int, is_eased: Bool, surface: Ring) {
  live flow = jug.flow_after(plain_time)

  if @flow > 0.0 {
    <Stream
      plain_time={plain_time}
      width={(3.0 + 4.5 * @flow) * jug.thinning(is_eased)}
      surface={surface}
    />
  }
  <g transform="translate({spout_x} {spout_y})">
    <g class="jug" class.tipped={0 < plain_time < jug.filling_time} class.eased={is_eased}>
      <clipPath id="inside-jug"><path d={jug_outline}/></clipPath>
      <path class="handle" d="M -72 10 C -112 0 -116 52 -86 64"/>
      <g clip-path="url(#inside-jug)">
        <rect class="jug-water" x="-200" y="-2" width="400" height="200"/>
      </g>
      <path class="jug-wall" d={jug_outline}/>
      <path fill="url(#sheen)" d={jug_outline}/>
    </g>
  </g>
}

view Stream(plain_time: Int, width: F64, surface: Ring) {
  live fall =
    "M {spout_x - 2.0} {spout_y} C -4 {spout_y + 2.0} 0 {spout_y + 30.0} 0 {-surface.height}"

  <g class="stream" stroke-width={width}>
    <path d={@fall}/>
    <path class="glints" d={@fall} stroke-width={width * 0.4} stroke-dashoffset={-plain_time / 5}/>
    <ellipse class="splash" cy={-surface.height} rx={min(surface.radius, 15.0)} ry="3"/>
  </g>
}

// It swings across and, a quarter turn behind, up and down, which takes it round the rim. One that
// `keeps_aside` rubs to and fro on the side that's away from the jug, and so never hides the
// stream.
pub view Finger(rim: Ring, leans_left: Bool = false, keeps_aside: Bool = false) {
  live depth = rim.radius * flattening * if keeps_aside { 0.75 } else { 1.0 }

  <g
    class.aside={keeps_aside}
    transform="translate(0 {-rim.height}) scale({if leans_left { -1 } else { 1 }} 1)"
  >
    <g class="across" style.--reach="{rim.radius}px">
      <g class="along" style.--reach="{@depth}px">
        <g transform="rotate(32)">
          <path fill="url(#skin)" d="M -12 -84 L -9 -10 A 9 11 0 0 0 9 -10 L 13 -84 Z"/>
          <rect class="nail" x="-5" y="-19" width="11" height="15" rx="5"/>
          <path class="creases" d="M -5 -31 q 5 -2 11 0 M -4 -35 q 4 -2 9 0"/>
        </g>
      </g>
    </g>
  </g>
}
