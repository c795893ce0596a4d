// A press that was meant for the last button mustn't set off the next, which often appears in its
// place. The guards differ because the buttons do, and because some presses outlast any wait.
//
//   The next button          The stray press                     The guard
//   Next glass               any, just after a pour              settle
//   those on the last screen a double tap's second half          settle
//   the pour button          a double tap's second half          is_double_tap_on_pour
//   those in the lesson      a double tap's second half          is_double_tap_into_lesson
//   Next glass               a finger that lifts late            is_leftover_click
//   those on the bench       Space or Enter, if it's still down  key_down and key_up
//
// Hear them play is Next glass by another name.

// How long after the first half of a double tap the second may come.
const double_tap_time = 500ms

fn is_soon_after(event: PointerEvent, time: F64) -> Bool {
  event.time_stamp - time < F64(double_tap_time.ms())
}

// The plainest guard is to wait, which suits buttons that nobody needs at once. While this runs,
// Next glass is disabled, and the last screen ignores pointers.
pub action settle() {
  restart if running

  await sleep(double_tap_time)
}

// The pour button can't wait, since a press there counts as it goes down. The browser counts the
// taps only after that, in `mousedown`, so the pour that a second one started is taken back.
pub fn is_double_tap_on_pour(mouse_down: PointerEvent, appeared_at: F64) -> Bool {
  mouse_down.click_count > 1 and is_soon_after(mouse_down, appeared_at)
}

data Tap { x: F64, y: F64, time: F64 }

var lesson_tap: Tap? = none

pub fn note_tap_into_lesson(click: PointerEvent) {
  @lesson_tap = Tap { x: click.client_x, y: click.client_y, time: click.time_stamp }
}

// The lesson doesn't wait either. It refuses only a pointer that's still where Show me how was.
pub fn is_double_tap_into_lesson(click: PointerEvent) -> Bool {
  @lesson_tap is some(first)
    and click.click_count > 0
    and is_soon_after(click, first.time)
    and (click.client_x - first.x).hypot(click.client_y - first.y) < 24.0
}

// When a pointer last came up on the bench, until its click has come.
var lifted_at: F64? = none

pub fn note_lift(event: PointerEvent) { @lifted_at = event.time_stamp }

// A pointer's click comes right after it lifts, and a bare one comes alone. `click_count` can't
// tell them apart, since screen readers differ in what they put there. The pour button and Ease
// count a pointer as it goes down, and ask this so as not to count it again.
pub fn is_from_pointer(click: PointerEvent) -> Bool {
  @lifted_at.take() is some(time) and click.time_stamp - time < 100.0
}

// A finger that stopped a pour may stay down for longer than `settle`, and click Next glass on
// lifting. So a pointer's click counts there only if that button `was_pressed` itself.
pub fn is_leftover_click(click: PointerEvent, was_pressed: Bool) -> Bool {
  is_from_pointer(click) and not was_pressed
}

// Whether Space last went down for a pour, and not to press a button.
var is_space_for_pour = false

// A key can stay down for any length of time too, and its repeats would press the next button.
pub fn key_down(event: KeyEvent, does_space_pour: Bool) {
  if event.key == " " and not event.repeat { @is_space_for_pour = does_space_pour }
  if event.repeat and event.key is " " | "Enter" { event.prevent_default() }
}

// A browser presses a button as Space comes up, and by then the next one may have the focus.
pub fn key_up(event: KeyEvent) {
  if event.key == " " and @is_space_for_pour { event.prevent_default() }
}
