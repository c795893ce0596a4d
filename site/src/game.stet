// The game in progress: which screen shows, the set so far, and the hold on the jug.
import browser
import storage
import ./cupboard { Cupboard }
import ./glass { Glass }
import ./glass_set { GlassSet }
import ./jug

pub type Screen = welcome | lesson | bench | finale

// Only what began a pour can end it by letting go. A `pointer` is a finger or a pen.
pub type Grip = mouse | pointer(id: Int) | key(name: Text)

// `since` is on the clock that events and frames share, in milliseconds.
data Hold { grip: Grip, since: F64 }

pub var screen = Screen.welcome
pub var set = GlassSet()
pub var is_friends_set = false
var hold: Hold? = none
pub var held_for = 0
pub var was_too_brief = false

// Whether the latest pour was ended by leaving the page, and not by the player's hand.
pub var was_left = false

live saved_best = storage.slot("best-score", 0)
pub live best_score = @saved_best.value

pub live is_holding = @hold is not none

// The glass on the bench stays there after its pour, until the player moves on.
pub live turn = if @set.open is none { @set.finished.size - 1 } else { @set.finished.size }
pub live glass: Glass? = if @set.open is none { @set.finished.last() } else { @set.open }

// This is none for the first glass, which is tuned against the maker's.
pub live reference: Glass? = @set.finished.get(@turn - 1)

pub fn start() {
  @set = GlassSet()
  @is_friends_set = false
  @screen = :bench
  move_on()
}

pub fn receive(sent: GlassSet) {
  @set = sent
  @is_friends_set = true
  @screen = :finale
}

pub fn open_lesson() { @screen = :lesson }

pub fn leave() { @screen = :welcome }

pub fn finish() {
  @screen = :finale
  settle()
}

pub fn move_on() {
  @was_too_brief = false
  @set.take_glass(Cupboard.pick())
}

pub fn press(grip: Grip, now: F64) {
  if @is_holding or @set.open is none { return }
  @hold = Hold { grip, since: now }
  @was_too_brief = false
}

pub fn release(grip: Grip, now: F64) {
  if @hold?.grip == grip { put_jug_down(now) }
}

// A phone takes a finger away from the page before it shows a call or another app.
pub fn lose_grip(grip: Grip, now: F64) {
  if @hold?.grip == grip { put_jug_down(now, by_leaving: true) }
}

fn pour_until(now: F64) {
  since = @hold?.since else return
  @held_for = (now - since).round().to_int_clamped(0, jug.filling_time)
  @set.fill_to(jug.water_after(@held_for))
}

fn put_jug_down(now: F64, by_leaving: Bool = false) {
  pour_until(now)
  @was_left = by_leaving
  @hold = none
  @held_for = 0
  @set.end_pour()
  @was_too_brief = @set.open is not none
  if not @was_too_brief { settle() }
  count_score()
}

fn count_score() {
  if not @set.is_complete() { return }
  score = @set.score()
  @saved_best.change(best => best = max(best, score))
}

// A button that appears just where the last one was waits for this, so that a lifting finger or a
// double tap can't press it.
pub action settle() {
  restart if running

  await sleep(500ms)
}

task pour {
  run while @is_holding

  loop { pour_until(await Window.next_frame()) }
}

// A button that's let go in another window is never reported, so the pour ends on leaving this one.
task notice_leaving {
  run while @is_holding

  await Window.wait_for(["blur", "visibilitychange"])
  put_jug_down(window.performance.now(), by_leaving: true)
}
