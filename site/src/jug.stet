// How much water leaves the jug in a pour. Times are in milliseconds, and a pour's `plain_time` is
// how long a hold that's never eased would take to pour as much.

// Water is measured in parts of a full glass.
pub const brim = 100_000
pub type Water = Int where 0 <= it <= brim

// The jug takes a moment to tip, so a stray tap doesn't use up a glass's one pour.
pub const tipping_time = 400

// The stream starts as a gush, and thins to a trickle that's slow enough to tune by.
const gush_time = 4000
pub const filling_time = tipping_time + 20_000

// This depends only on the time, so a slow screen pours like a fast one.
pub fn water_after(plain_time: Int) -> Water {
  claim (result == 0) == (plain_time <= tipping_time)
  claim (result == brim) == (plain_time >= filling_time)

  flowing = plain_time.clamp(tipping_time, filling_time) - tipping_time
  gushing = min(flowing, gush_time)
  flowing * 5 / 2 + gushing * (2 * gush_time - gushing) / 320
}

pub proof fn holding_longer_pours_more(shorter: Int, longer: Int) {
  require tipping_time <= shorter < longer <= filling_time
  claim water_after(shorter) < water_after(longer)
}

// How strong the stream is, from 0 when there's none to 1 as it starts.
pub fn flow_after(plain_time: Int) -> F64 {
  if not (tipping_time < plain_time < filling_time) { return 0.0 }
  gush_left = max(0, tipping_time + gush_time - plain_time)
  trickle = 0.09
  trickle + (1.0 - trickle) * F64(gush_left) / F64(gush_time)
}

// How much of its width and loudness the stream keeps. At a fifth, the trickle would seem gone.
pub fn thinning(is_eased: Bool) -> F64 {
  if is_eased { 0.5 } else { 1.0 }
}
