// How easing slows a pour. Times are in milliseconds since the press that started it.
must not panic

import ./jug { tipping_time }

pub type Elapsed = Int where it >= 0

// An eased pour takes this many times as long.
const slowing = 5

// Only time after the tipping can be eased, so `since` is never before that. It's when the latest
// switch took effect, and `eased_before` is all the eased time up to then.
pub type Pace {
  pub readonly is_eased: Bool = false,
  since: Elapsed = tipping_time,
  eased_before: Elapsed = 0,
}
  claim @eased_before <= @since - tipping_time

// A pour that's never eased counts in full.
pub fn Pace.new() -> Pace {
  claim not result.is_eased and result.since == 400
  claim every now: Elapsed { result.plain_time(now) == now }

  Pace {}
}

fn Pace.eased_time(self, now: Elapsed) -> Elapsed {
  @eased_before + if @is_eased { max(0, now - @since) } else { 0 }
}

// How long a plain hold would take to pour as much.
pub fn Pace.plain_time(self, now: Elapsed) -> Int {
  claim if now >= @since { result == @fifths(now) / 5 }

  eased = @eased_time(now)
  now - eased + eased / slowing
}

// The same in fifths of a millisecond, with nothing rounded.
spec fn Pace.fifths(self, now: Elapsed) -> Int { 5 * now - 4 * @eased_time(now) }

// A switch that's stamped before the one before it counts from that one.
pub fn Pace.switch(edit self, now: Elapsed) {
  claim @is_eased != old @is_eased
  claim @since == max(old @since, now)

  // Nothing is gained or lost in switching, so the pitch doesn't jump and no rounding adds up.
  claim @fifths(@since) == (old self).fifths(@since)

  @eased_before = @eased_time(now)
  @since = max(@since, now)
  @is_eased = not @is_eased
}

pub proof fn eased_time_counts_a_fifth(pace: Pace, earlier: Elapsed, later: Elapsed) {
  require pace.since <= earlier <= later
  claim pace.fifths(later) - pace.fifths(earlier)
    == (later - earlier) * (if pace.is_eased { 1 } else { 5 })
}

pub proof fn easing_never_pours_more(pace: Pace, now: Elapsed) {
  claim jug.water_after(pace.plain_time(now)) <= jug.water_after(now)
}

pub proof fn easing_takes_no_water_out(pace: Pace, earlier: Elapsed, later: Elapsed) {
  require earlier <= later
  claim jug.water_after(pace.plain_time(earlier)) <= jug.water_after(pace.plain_time(later))
}

// Once the jug has tipped, any five milliseconds add water to a glass that has room for it.
pub proof fn easing_never_stops_the_water(pace: Pace, earlier: Elapsed, later: Elapsed) {
  spec water = jug.water_after(pace.plain_time(earlier))

  require pace.since <= earlier and later >= earlier + 5

  claim water == jug.brim or jug.water_after(pace.plain_time(later)) > water
}
