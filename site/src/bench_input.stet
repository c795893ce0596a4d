// Reads the bench's pointers and keys, and turns them into presses, slides and letting go.
import browser
import page
import ./hearing
import ./hold { Grip, Spot }
import ./stray_presses
import ./tuning

// The focus comes to the pour button, so that Enter can stop a pour that something else started.
fn focus_on_pour() {
  if tuning.is_holding { Window.focus("pour") }
}

fn press_and_focus(grip: Grip, now: F64) {
  tuning.press(grip, now)
  focus_on_pour()
}

fn ease_and_focus(now: F64) {
  tuning.switch_ease(now)
  focus_on_pour()
}

fn grip_of(event: PointerEvent) -> Grip {
  if event.touch or event.pen { :pointer(event.id) } else { :mouse }
}

pub fn pointer_down_on_pour(event: PointerEvent) {
  if event.button == 0 { press_and_focus(grip_of(event), event.time_stamp) }
}

// A second finger sends no click, so a pointer counts as it goes down on Ease too.
pub fn pointer_down_on_ease(event: PointerEvent) {
  if event.button == 0 { ease_and_focus(event.time_stamp) }
}

// A bare click, such as a screen reader's, can't hold anything, so it needs Tap to pour.
pub fn click_on_pour(click: PointerEvent) {
  if not stray_presses.is_from_pointer(click) and tuning.is_tap_to_pour {
    press_and_focus(:latch, click.time_stamp)
  }
}

pub fn click_on_ease(click: PointerEvent) {
  if not stray_presses.is_from_pointer(click) { ease_and_focus(click.time_stamp) }
}

// The whole page hears this, since a pen's press can stop the pour button from following the mouse.
pub fn pointer_up(event: PointerEvent) { tuning.release(grip_of(event), event.time_stamp) }

pub fn pointer_cancel(event: PointerEvent) { tuning.lose_grip(grip_of(event), event.time_stamp) }

fn is_on(selector: Str, x: F64, y: F64) -> Bool {
  page.rect(selector) is some(box)
    and box.x <= x < box.x + box.width
    and box.y <= y < box.y + box.height
}

fn spot_at(x: F64, y: F64) -> Spot {
  if is_on("#pour", x, y) { return :pour_button }
  if is_on("#ease", x, y) { :ease_button } else { :elsewhere }
}

data Move { x: F64, y: F64, time: F64 }

// A browser gathers a frame's moves into one event. On a slow screen, the move that reached a
// button may be well before the last of them. Not every browser lists them.
fn moves_in(event: PointerEvent) -> List<Move> {
  if browser.event_of(event.handle)?.as<browser.PointerEvent>() is some(whole)
      and whole.supports("getCoalescedEvents") {
    moves = whole.get_coalesced_events()
    if moves.size > 1 {
      return moves.map(move => Move { x: move.client_x, y: move.client_y, time: move.time_stamp })
    }
  }

  [Move { x: event.client_x, y: event.client_y, time: event.time_stamp }]
}

// A mouse sends no `pointerup` until all of its buttons are up, and tells of the others as moves.
// `mouseup` is no use here, since a browser sends one for a finger's tap too.
fn has_only_other_buttons_down(event: PointerEvent) -> Bool {
  browser.event_of(event.handle)?.as<browser.PointerEvent>() is some(whole)
    and whole.buttons != 0
    and (whole.buttons & 1) == 0
}

pub fn pointer_move(event: PointerEvent) {
  if not tuning.is_holding { return }
  grip = grip_of(event)
  for move in moves_in(event) { tuning.slide(grip, spot_at(move.x, move.y), move.time) }
  if grip == :mouse and has_only_other_buttons_down(event) {
    tuning.release(grip, event.time_stamp)
  }
}

// A keyboard has two keys that are named Enter, and a key's name can change while it's down.
fn grip_of_key(event: KeyEvent) -> Grip {
  :key(if event.code.is_empty() { event.key } else { event.code })
}

pub fn enter_on_pour(event: KeyEvent) {
  if not event.repeat { press_and_focus(grip_of_key(event), event.time_stamp) }
}

// A layout that isn't Latin has no E, so the key in E's place on a US keyboard stands in for it.
fn is_ease_key(event: KeyEvent) -> Bool {
  if event.key is "e" | "E" { return true }
  event.code == "KeyE"
    and RegExp(`^(?!\p{sc=Latin}|\p{sc=Common})\p{Alphabetic}$`, "u").test(event.key)
}

// Space pours wherever the focus is. The page hears keys, since the bench may not have the focus.
pub fn key_down(event: KeyEvent) {
  // Tab could take the focus out of the page, which would end the pour.
  if tuning.is_holding and event.key == "Tab" { event.prevent_default() }

  if is_ease_key(event) and not (event.repeat or event.ctrl or event.meta or event.alt) {
    ease_and_focus(event.time_stamp)
  }

  does_space_pour = tuning.set.open is not none
  stray_presses.key_down(event, does_space_pour)
  if event.key == " " and not event.repeat and does_space_pour {
    event.prevent_default()
    if hearing.is_unheard {
      hearing.ask()
    } else {
      press_and_focus(grip_of_key(event), event.time_stamp)
    }
  }
}

pub fn key_up(event: KeyEvent) {
  stray_presses.key_up(event)
  tuning.release(grip_of_key(event), event.time_stamp)
}
