// Whether a dry glass has to wait behind Hear the glasses, so that no pour is spent in silence.
import ./speaker { Speaker }

// A dry glass takes no water while it's `unheard`. Once the player has `asked` to hear it, it does
// even in silence, so that a device with no sound can play.
type Hearing = heard | unheard | asked

var state = Hearing.heard
pub live is_unheard = @state == :unheard

// A new glass comes of a press, which lets the sound start. An earlier glass's asking is used up.
pub fn reset_for_new_glass() { @state = :heard }

// A kept set can come back with no press at all, so it waits until the sound is known to run.
pub fn reset_for_kept_set() { @state = :unheard }

pub fn ask() { @state = :asked }

// Sound that's starting changes nothing: a new set needs no press, and a kept one goes on waiting.
pub fn check_sound() {
  match Speaker.status() {
    :running => @state = :heard
    :stopped => if @state == :heard { @state = :unheard }
    :starting => {}
  }
}
