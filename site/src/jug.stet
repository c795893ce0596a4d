// How much water leaves the jug while the button is held. Times are in milliseconds.

// Water is measured in parts of a full glass.
pub const brim = 100_000
pub type Water = Int where 0 <= it <= brim

// The jug takes a moment to tip, so a stray tap doesn't use up a glass's one pour.
pub const tipping_time = 400

// The stream starts as a gush, and thins to a trickle that's slow enough to tune by.
const gush_time = 4000
pub const filling_time = tipping_time + 20_000

// This depends only on how long the button has been held, so a slow screen pours like a fast one.
pub fn water_after(held: Int) -> Water {
  claim (result == 0) == (held <= tipping_time)
  claim (result == brim) == (held >= filling_time)

  flowing = held.clamp(tipping_time, filling_time) - tipping_time
  gushing = min(flowing, gush_time)
  flowing * 5 / 2 + gushing * (2 * gush_time - gushing) / 320
}

pub proof fn holding_longer_pours_more(shorter: Int, longer: Int) {
  require tipping_time <= shorter < longer <= filling_time
  claim water_after(shorter) < water_after(longer)
}

// How strong the stream is, from 0 when there's none to 1 as it starts.
pub fn flow_after(held: Int) -> F64 {
  if not (tipping_time < held < filling_time) { return 0.0 }
  gush_left = max(0, tipping_time + gush_time - held)
  trickle = 0.09
  trickle + (1.0 - trickle) * F64(gush_left) / F64(gush_time)
}

// How much of its width and loudness the stream keeps. At a fifth, the trickle would seem gone.
pub fn thinning(is_eased: Bool) -> F64 {
  if is_eased { 0.5 } else { 1.0 }
}
