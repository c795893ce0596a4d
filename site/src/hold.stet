// One hold on the jug: what's holding it, since when, and how it has been eased. Each `now` is on
// the clock that events and frames share, in milliseconds.
import ./jug
import ./pace { Elapsed, Pace }

// Only what began a pour can end it by letting go. A `pointer` is a finger or a pen. With Tap
// to pour, a `latch` holds the jug from one press to the next.
pub type Grip = mouse | pointer(id: Int) | key(name: Text) | latch

// Where a pointer can be while it holds the jug.
pub type Spot = pour_button | ease_button | elsewhere

pub type Hold {
  pub readonly grip: Grip,
  since: F64,
  pace: Pace = Pace(),
  spot: Spot = :pour_button,
}

pub fn Hold.new(grip: Grip, now: F64) -> Hold { Hold { grip, since: now } }

fn Hold.elapsed(self, now: F64) -> Elapsed {
  (now - @since).round().to_int_clamped(0, Int.max_value())
}

pub fn Hold.is_eased(self) -> Bool { @pace.is_eased }

// How long a plain hold would have taken to pour as much as this one has.
pub fn Hold.plain_time(self, now: F64) -> Int {
  min(@pace.plain_time(@elapsed(now)), jug.filling_time)
}

pub fn Hold.switch_ease(edit self, now: F64) { @pace.switch(@elapsed(now)) }

// Only arriving on a button counts, so that a finger's wobble can't undo another hand's switch.
pub fn Hold.slide_to(edit self, spot: Spot, now: F64) {
  if spot == @spot { return }
  @spot = spot
  if spot == (if @is_eased() { :pour_button } else { :ease_button }) { @switch_ease(now) }
}
