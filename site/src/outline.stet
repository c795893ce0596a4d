// The shapes of the glasses as they're drawn, and how high water stands in each.
import ./glass { Shape }
import ./jug { Water, brim }

// A circle round the bowl, at a height above the table.
pub data Ring { radius: F64, height: F64 }

// The rings run from the top of the stem to the rim.
pub type Outline { rings: List<Ring> }

// Circles are seen from a little above, and so are drawn this flat.
pub const flattening = 0.15

// A full glass still leaves room for the finger.
const usable_share = 0.9

// Each corner is a radius and a height above the stem.
fn bowl(stem: F64, corners: [(F64, F64)]) -> Outline {
  rings = corners.map(((radius, height)) => Ring { radius, height: stem + height })
  Outline { rings: rounded(rounded(rounded(rings))) }
}

pub fn of(shape: Shape) -> Outline {
  match shape {
    :burgundy => bowl(84, [(4, 0), (40, 8), (72, 48), (62, 92), (44, 132)])
    :snifter => bowl(36, [(5, 0), (46, 6), (73, 50), (58, 96), (38, 128)])
    :goblet => bowl(72, [(4, 0), (36, 6), (53, 38), (54, 80), (54, 116)])
    :tulip => bowl(78, [(4, 0), (30, 10), (54, 46), (36, 92), (33, 110), (42, 128)])
    :coupe => bowl(104, [(4, 0), (40, 6), (65, 26), (67, 58)])
    :martini => bowl(102, [(3, 0), (33, 38), (63, 76)])
    :flute => bowl(66, [(3, 0), (18, 18), (28, 60), (28, 110), (23, 150)])
    :thistle => bowl(52, [(4, 0), (28, 4), (38, 30), (19, 54), (26, 74), (38, 100)])
  }
}

pub fn of_makers_glass() -> Outline { bowl(78, [(4, 0), (28, 8), (41, 40), (41, 82), (56, 118)]) }

// Cuts each corner off, which turns a few points into a curve (Chaikin's algorithm).
fn rounded(rings: [Ring]) -> List<Ring> {
  var cut: List<Ring> = [rings[0]]
  for i in 1..rings.size {
    cut.push(between(rings[i - 1], rings[i], 0.25))
    cut.push(between(rings[i - 1], rings[i], 0.75))
  }

  cut + [rings[rings.size - 1]]
}

fn between(lower: Ring, upper: Ring, share: F64) -> Ring {
  Ring {
    radius: lower.radius + (upper.radius - lower.radius) * share,
    height: lower.height + (upper.height - lower.height) * share,
  }
}

pub fn Outline.bottom(self) -> Ring { @rings[0] }

pub fn Outline.rim(self) -> Ring { @rings[@rings.size - 1] }

// The water's surface. It's found by volume, so it climbs faster where the bowl is narrow.
pub fn Outline.surface(self, water: Water) -> Ring {
  slices = List.filled_by(@rings.size - 1, i => volume(@rings[i], @rings[i + 1]))
  var left = slices.sum() * usable_share * F64(water) / F64(brim)
  for i, slice in slices {
    if left <= slice { return between(@rings[i], @rings[i + 1], left / slice) }
    left -= slice
  }

  @rim()
}

// Only shares of the whole matter, so this leaves out pi.
fn volume(lower: Ring, upper: Ring) -> F64 {
  ((lower.radius + upper.radius) / 2.0).powi(2) * (upper.height - lower.height)
}

// An SVG path round the bowl, from its bottom to the near edge of `top`.
pub fn Outline.path_up_to(self, top: Ring) -> Text {
  rings = @rings.filter(ring => ring.height < top.height) + [top]
  left = rings.map(ring => point(-ring.radius, ring.height)).join(" ")
  right = rings.reversed().map(ring => point(ring.radius, ring.height)).join(" ")
  edge = "{top.radius.to_fixed(1)} {(top.radius * flattening).to_fixed(1)}"
  "M {left} A {edge} 0 0 0 {point(top.radius, top.height)} L {right} Z"
}

// An SVG path along the streak of light on the bowl's left side.
pub fn Outline.gleam(self) -> Text {
  (low, high) = (between(@bottom(), @rim(), 0.25), between(@bottom(), @rim(), 0.82))
  lit = @rings.filter(ring => low.height <= ring.height <= high.height)
  "M " + lit.map(ring => point(-ring.radius * 0.78, ring.height - 2.0)).join(" ")
}

fn point(x: F64, height: F64) -> Text { "{x.to_fixed(1)},{(-height).to_fixed(1)}" }
