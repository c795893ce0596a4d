// The bench while the browser has stopped the sound. test/suspended.mjs has the real audio context.
import test_tabs { BrowserTab, css, wait }
import ./cupboard { Cupboard }
import ./player { KnownCupboard, QuietSpeaker, start_game }
import ./speaker { Speaker }

with test_tabs, Cupboard = KnownCupboard {}, Speaker = QuietSpeaker {}

type Step = stop_sound | restore_sound | press_briefly | start_pour | end_pour | mute | next_glass

// `has_had_chance` is whether the dry glass can be heard, or the player has asked to hear it.
data Model {
  is_tapping: Bool,
  is_stopped: Bool = false,
  has_had_chance: Bool = true,
  is_pouring: Bool = false,
  is_dry: Bool = true,
}

fn take_step(tab: BrowserTab, edit model: Model, step: Step) {
  match step {
    :stop_sound | :restore_sound if model.is_stopped != (step == :stop_sound) => {
      model.is_stopped = step == :stop_sound
      model.has_had_chance = not model.is_stopped
      Speaker.needs_press = model.is_stopped
    }
    :press_briefly | :start_pour if model.is_dry and not model.has_had_chance => {
      tab.key_down("space")
      if step == :start_pour { wait(1s) }
      tab.key_up("space")
      model.has_had_chance = true
    }
    :press_briefly if model.is_dry => for _ in 0..2 { tab.press("space") }
    :start_pour if model.is_dry => {
      if model.is_tapping { tab.press("space") } else { tab.key_down("space") }
      model.is_dry = false
      model.is_pouring = true
    }
    :end_pour if model.is_pouring => {
      if model.is_tapping { tab.press("space") } else { tab.key_up("space") }
      model.is_pouring = false
    }
    :mute => tab.click("Mute")
    :next_glass if not model.is_dry and not model.is_pouring => {
      tab.click("Next glass")
      model.is_dry = true
      model.has_had_chance = not model.is_stopped
    }
    else => {}
  }
}

test "whenever the sound stops, a glass takes water only after a chance to hear it" (
  is_tapping: Bool,
  steps: [Step; 16],
) {
  set_time_limit(120s)
  tab = start_game()
  tab.set_frame_rate(2)
  if is_tapping { tab.click("Tap to pour") }
  var model = Model { is_tapping }
  for step in steps {
    take_step(tab, edit model, step)
    wait(1s)
    expect tab.count(css(".own .water")) == if model.is_dry { 0 } else { 1 }
    expect tab.count(css(".pour.held")) == if model.is_pouring { 1 } else { 0 }
    expect tab.is_visible("Hear the glasses") == (model.is_dry and not model.has_had_chance)
  }
}
