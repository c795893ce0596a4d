// Which screen shows, and whose set is on it.
import ./glass_set { GlassSet }
import ./place { Place }
import ./settings
import ./stray_presses
import ./tuning

pub type Screen = welcome | lesson | bench | finale

pub var screen = Screen.welcome

// A friend's set shows only on the last screen, and the player's own waits behind it.
var friends_set: GlassSet? = none
pub live is_friends_set = @friends_set is not none
pub live shown_set = @friends_set else tuning.set

pub fn open_lesson() { @screen = :lesson }

pub fn start() {
  @friends_set = none
  @screen = :bench
  tuning.begin_set(settings.standard)
}

pub fn finish() {
  @screen = :finale
  stray_presses.settle()
}

pub fn start_over() {
  @friends_set = none
  @screen = :welcome
  tuning.drop_set()
}

pub fn receive(sent: GlassSet) {
  @friends_set = sent
  @screen = :finale
}

pub fn return_to(kept: Place?) {
  tuning.restore_set(kept)
  if @is_friends_set { return }
  @screen = match kept {
    some(it) => if it.is_on_last_screen { :finale } else { :bench }
    none => :welcome
  }
}

// The next screen may have Tune a new set just where the button was, so it settles first.
pub fn back_to_own_set(kept: Place?) {
  @friends_set = none
  return_to(kept)
  stray_presses.settle()
}
