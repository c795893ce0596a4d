// The player's own set, and the pour into the glass that's on the bench.
import browser
import ./best
import ./cupboard { Cupboard }
import ./glass { Glass }
import ./glass_set { GlassSet }
import ./hearing
import ./hold { Grip, Hold, Spot }
import ./jug
import ./place { Place }
import ./scale { Standard }
import ./settings
import ./stray_presses
import ./wording

pub var set = GlassSet(:house)
var hold: Hold? = none

// The hold's plain time as of the latest frame, or 0 between pours.
pub var plain_time = 0

// Whether the latest hold ended before the jug had tipped. The next hold, a new glass or a kept set
// clears it.
pub var was_too_brief = false

// Whether the latest hold was ended by leaving the page, and not by the player's hand. Only the end
// of another hold, or a kept set, changes it.
pub var was_left = false

pub live is_holding = @hold is not none
pub live is_eased = @hold?.is_eased() else false

// A pour ends in the way that it began, even if another tab changes the switch.
pub live is_tap_to_pour = if @hold is some(hold) {
  hold.grip == :latch
} else {
  settings.is_tap_to_pour
}

pub live words = if @is_tap_to_pour { wording.tapping } else { wording.holding }

// The glass on the bench stays there after its pour, until the player moves on.
pub live turn = if @set.open is none { @set.finished.size - 1 } else { @set.finished.size }
pub live glass: Glass? = if @set.open is none { @set.finished.last() } else { @set.open }

// This is none for the first glass, which is tuned against the maker's.
pub live reference: Glass? = @set.finished.get(@turn - 1)

pub fn begin_set(standard: Standard) {
  @set = GlassSet(standard)
  take_next_glass()
}

pub fn drop_set() { @set = GlassSet(:house) }

// A set that was kept during its eighth pour comes back complete, and hasn't yet been counted.
pub fn restore_set(kept: Place?) {
  @set = kept?.set else GlassSet(:house)
  @was_left = kept?.was_left else false
  @was_too_brief = false
  hearing.reset_for_kept_set()
  best.count(@set)
}

pub fn take_next_glass() {
  @was_too_brief = false
  hearing.reset_for_new_glass()
  @set.take_glass(Cupboard.pick())
}

pub fn press(grip: Grip, now: F64) {
  if @hold?.grip == :latch { return put_jug_down(now) }
  if @is_holding or hearing.is_unheard or @set.open is none { return }

  // The sound may have stopped since it was last checked.
  hearing.check_sound()
  if hearing.is_unheard { return }
  @hold = Hold(if @is_tap_to_pour { :latch } else { grip }, now)
  @was_too_brief = false
}

pub fn release(grip: Grip, now: F64) {
  if @hold?.grip == grip { put_jug_down(now) }
}

// Undoes a press that latched the jug by mistake, so long as no water has run.
pub fn take_back_tap(now: F64) {
  if @set.open?.water == 0 { release(:latch, now) }
}

// A phone takes a finger away from the page before it shows a call or another app.
pub fn lose_grip(grip: Grip, now: F64) {
  if @hold?.grip == grip { put_jug_down(now, by_leaving: true) }
}

pub fn switch_ease(now: F64) {
  if edit @hold is some(hold) { hold.switch_ease(now) }
}

pub fn slide(grip: Grip, spot: Spot, now: F64) {
  if edit @hold is some(hold) and hold.grip == grip { hold.slide_to(spot, now) }
}

fn pour_until(now: F64) {
  current = @hold else return
  @plain_time = current.plain_time(now)
  @set.fill_to(jug.water_after(@plain_time))
}

fn put_jug_down(now: F64, by_leaving: Bool = false) {
  pour_until(now)
  @was_left = by_leaving
  @hold = none
  @plain_time = 0
  @set.end_pour()
  @was_too_brief = @set.open is not none
  if not @was_too_brief { stray_presses.settle() }
  best.count(@set)
}

task pour {
  run while @is_holding

  loop { pour_until(await Window.next_frame()) }
}

// A button that's let go in another window is never reported, so the pour ends on leaving this one.
// A reload starts with "beforeunload", and the old page runs on until the new one has arrived.
task notice_leaving {
  run while @is_holding

  await Window.wait_for(["blur", "visibilitychange", "beforeunload"])
  put_jug_down(window.performance.now(), by_leaving: true)
}
