// The game in progress: which screen shows, the set so far, and the hold on the jug.
import browser
import ./best
import ./cupboard { Cupboard }
import ./glass { Glass }
import ./glass_set { GlassSet }
import ./hearing
import ./jug
import ./pace { Elapsed, Pace }
import ./place { Place }
import ./settings
import ./stray_presses
import ./wording

pub type Screen = welcome | lesson | bench | finale

// Only what began a pour can end it by letting go. A `pointer` is a finger or a pen. With Tap
// to pour, a `latch` holds the jug from one press to the next.
pub type Grip = mouse | pointer(id: Int) | key(name: Text) | latch

// Where a pointer can be while it holds the jug.
pub type Spot = pour_button | ease_button | elsewhere

// `since` is on the clock that events and frames share, in milliseconds.
data Hold { grip: Grip, since: F64, pace: Pace = Pace(), spot: Spot = :pour_button }

fn Hold.elapsed(self, now: F64) -> Elapsed {
  (now - @since).round().to_int_clamped(0, Int.max_value())
}

pub var screen = Screen.welcome
pub var own_set = GlassSet(:house)
var friends_set: GlassSet? = none
var hold: Hold? = none

// How long a plain hold would have taken to pour as much as this one has.
pub var held_for = 0
pub var was_too_brief = false

// Whether the latest pour was ended by leaving the page, and not by the player's hand.
pub var was_left = false

// A pour ends in the way that it began, even if another tab changes the switch.
pub live is_tap_to_pour = if @hold is some(hold) {
  hold.grip == :latch
} else {
  settings.is_tap_to_pour
}

pub live words = if @is_tap_to_pour { wording.tapping } else { wording.holding }

// The set that's on show. The player's own waits behind a friend's.
pub live set = @friends_set else @own_set
pub live is_friends_set = @friends_set is not none

pub live own_place: Place? = if @own_set.is_empty() {
  none
} else {
  Place { set: @own_set, was_left: @was_left or @is_holding, is_on_last_screen: @screen == :finale }
}

pub live is_holding = @hold is not none
pub live is_eased = @hold?.pace.is_eased else false

// The glass on the bench stays there after its pour, until the player moves on.
pub live turn = if @set.open is none { @set.finished.size - 1 } else { @set.finished.size }
pub live glass: Glass? = if @set.open is none { @set.finished.last() } else { @set.open }

// This is none for the first glass, which is tuned against the maker's.
pub live reference: Glass? = @set.finished.get(@turn - 1)

pub fn start() {
  @own_set = GlassSet(settings.standard)
  @friends_set = none
  @screen = :bench
  move_on()
}

pub fn receive(sent: GlassSet) {
  @friends_set = sent
  @screen = :finale
}

pub fn return_to(kept: Place?) {
  @own_set = kept?.set else GlassSet(:house)
  @was_left = kept?.was_left else false
  @was_too_brief = false
  hearing.reset_for_kept_set()
  best.count(@own_set)
  if @is_friends_set { return }
  @screen = match kept {
    some(it) => if it.is_on_last_screen { :finale } else { :bench }
    none => :welcome
  }
}

// The next screen may have Tune a new set just where the button was, so it settles first.
pub fn leave_friends_set(kept: Place?) {
  @friends_set = none
  return_to(kept)
  stray_presses.settle()
}

pub fn open_lesson() { @screen = :lesson }

pub fn leave() {
  @own_set = GlassSet(:house)
  @friends_set = none
  @screen = :welcome
}

pub fn finish() {
  @screen = :finale
  stray_presses.settle()
}

pub fn move_on() {
  @was_too_brief = false
  hearing.reset_for_new_glass()
  @own_set.take_glass(Cupboard.pick())
}

pub fn press(grip: Grip, now: F64) {
  if @hold?.grip == :latch { return put_jug_down(now) }
  if @is_holding or hearing.is_unheard or @set.open is none { return }

  // The sound may have stopped since it was last checked.
  hearing.check_sound()
  if hearing.is_unheard { return }
  @hold = Hold { grip: if @is_tap_to_pour { :latch } else { grip }, since: now }
  @was_too_brief = false
}

pub fn release(grip: Grip, now: F64) {
  if @hold?.grip == grip { put_jug_down(now) }
}

// Undoes a press that latched the jug by mistake, so long as no water has run.
pub fn take_back_tap(now: F64) {
  if @set.open?.water == 0 { release(:latch, now) }
}

// A phone takes a finger away from the page before it shows a call or another app.
pub fn lose_grip(grip: Grip, now: F64) {
  if @hold?.grip == grip { put_jug_down(now, by_leaving: true) }
}

pub fn switch_ease(now: F64) {
  if edit @hold is some(hold) { hold.pace.switch(hold.elapsed(now)) }
}

// Only arriving on a button counts, so that a finger's wobble can't undo another hand's switch.
pub fn slide(grip: Grip, spot: Spot, now: F64) {
  if edit @hold is some(hold) and hold.grip == grip and hold.spot != spot {
    hold.spot = spot
    if spot == (if hold.pace.is_eased { :pour_button } else { :ease_button }) {
      hold.pace.switch(hold.elapsed(now))
    }
  }
}

fn pour_until(now: F64) {
  current = @hold else return
  @held_for = min(current.pace.plain_time(current.elapsed(now)), jug.filling_time)
  @own_set.fill_to(jug.water_after(@held_for))
}

fn put_jug_down(now: F64, by_leaving: Bool = false) {
  pour_until(now)
  @was_left = by_leaving
  @hold = none
  @held_for = 0
  @own_set.end_pour()
  @was_too_brief = @set.open is not none
  if not @was_too_brief { stray_presses.settle() }
  best.count(@own_set)
}

task pour {
  run while @is_holding

  loop { pour_until(await Window.next_frame()) }
}

// A button that's let go in another window is never reported, so the pour ends on leaving this one.
// A reload starts with "beforeunload", and the old page runs on until the new one has arrived.
task notice_leaving {
  run while @is_holding

  await Window.wait_for(["blur", "visibilitychange", "beforeunload"])
  put_jug_down(window.performance.now(), by_leaving: true)
}
