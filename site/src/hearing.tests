// The bench while the browser has stopped the sound. test/suspended.mjs has the real audio context.
import test_tabs { BrowserTab, css, wait }
import ./cupboard { Cupboard }
import ./helpers {
  Hand, KnownCupboard, QuietSpeaker, caption, lift, pour_for, put_down, reload, start_game,
  true_hold,
}
import ./speaker { Speaker }

with test_tabs, Cupboard = KnownCupboard {}, Speaker = QuietSpeaker {}

fn stop_sound() {
  Speaker.sound = :stopped
  wait(100ms)
}

fn is_waiting(tab: BrowserTab) -> Bool {
  tab.is_visible("Hear the glasses") and tab.count(css(".pour, .own .water")) == 0
}

test "a press on Hear the glasses pours nothing, whether the sound comes back during it or never" {
  set_time_limit(120s)
  hand = Hand.all[each(0..4)]
  is_tapping = each(false, true)
  tab = start_game()
  if is_tapping { tab.click("Tap to pour") }
  stop_sound()
  expect is_waiting(tab)
  put_down(tab, hand, "Hear the glasses")
  if each(false, true) { Speaker.sound = :running }
  wait(3s)
  lift(tab, hand)
  wait(2s)
  expect tab.count(css(".own .water")) == 0
  expect tab.is_visible(if is_tapping { "Start pouring" } else { "Hold to pour" })
  tab.key_down("space")
  wait(true_hold)
  tab.key_up("space")
  if is_tapping { tab.press("space") }
  expect caption(tab)[0] == "It sings! 100 points"
}

test "after a reload, Hear the glasses pours nothing, and passes the focus to the pour button"
    with Speaker = QuietSpeaker { sound: :stopped } {
  way = each("space", "enter", "mouse")
  tab = start_game()
  reload(tab)
  expect tab.texts(css("section button")) == ["Hear the glasses", "Ease E"]
    and tab.is_disabled("Ease")
  if way == "mouse" {
    tab.click("Hear the glasses")
  } else {
    tab.key_down(way)
    wait(1s)
    tab.key_repeat(way)
    wait(1s)
    tab.key_up(way)
  }

  wait(1s)
  expect tab.count(css(".own .water")) == 0 and tab.is_focused("Hold to pour")
  pour_for(tab, true_hold)
  expect tab.texts(css(".progress b")) == ["100", "·", "·", "·", "·", "·", "·", "·"]
}

test "a touch that sends no click still brings the pour button back" {
  tab = start_game()
  stop_sound()
  tab.fire_event("Hear the glasses", "touchend")
  expect tab.is_visible("Hold to pour")
}

test "a double click on Hear the glasses doesn't start a tapped pour" {
  tab = start_game()
  tab.click("Tap to pour")
  stop_sound()
  tab.double_click("Hear the glasses")
  wait(2s)
  expect tab.count(css(".own .water")) == 0 and tab.is_visible("Start pouring")
}

test "a press just as the sound stops pours nothing" {
  tab = start_game()
  Speaker.sound = :stopped
  pour_for(tab, 3s)
  expect is_waiting(tab)
}

test "the advice after a press that was too brief comes back after Hear the glasses" {
  tab = start_game()
  pour_for(tab, 200ms)
  expect caption(tab)[0] == "Not a drop yet."
  stop_sound()
  expect caption(tab)
    == ["Your set is as you left it.", "Your browser needs a press before the glasses can sing."]
  tab.click("Hear the glasses")
  expect caption(tab)[0] == "Not a drop yet." and tab.count(css(".own .water")) == 0
}

test "a pour that's running goes on when the sound stops, and the next glass waits" {
  tab = start_game()
  tab.hover("Hold to pour")
  tab.pointer_down()
  stop_sound()
  wait(true_hold - 100ms)
  tab.pointer_up()
  expect caption(tab)[0] == "It sings! 100 points"
  wait(600ms)
  tab.click("Next glass")
  expect is_waiting(tab)
}

test "sound that's still starting costs a new set no press, and a kept one waits for it"
    with Speaker = QuietSpeaker { sound: :starting } {
  tab = start_game()
  expect tab.is_visible("Hold to pour")
  reload(tab)
  expect is_waiting(tab)
  Speaker.sound = :running
  wait(100ms)
  expect tab.is_visible("Hold to pour")
}

type Step = stop_sound | restore_sound | press_briefly | start_pour | end_pour | mute | next_glass

// `has_had_chance` is whether the dry glass can be heard, or the player has asked to hear it.
data Model {
  is_tapping: Bool,
  is_stopped: Bool = false,
  has_had_chance: Bool = true,
  is_pouring: Bool = false,
  is_dry: Bool = true,
}

fn take_step(tab: BrowserTab, edit model: Model, step: Step) {
  match step {
    :stop_sound | :restore_sound if model.is_stopped != (step == :stop_sound) => {
      model.is_stopped = step == :stop_sound
      model.has_had_chance = not model.is_stopped
      Speaker.sound = if model.is_stopped { :stopped } else { :running }
    }
    :press_briefly | :start_pour if model.is_dry and not model.has_had_chance => {
      tab.key_down("space")
      if step == :start_pour { wait(1s) }
      tab.key_up("space")
      model.has_had_chance = true
    }
    :press_briefly if model.is_dry => for _ in 0..2 { tab.press("space") }
    :start_pour if model.is_dry => {
      if model.is_tapping { tab.press("space") } else { tab.key_down("space") }
      model.is_dry = false
      model.is_pouring = true
    }
    :end_pour if model.is_pouring => {
      if model.is_tapping { tab.press("space") } else { tab.key_up("space") }
      model.is_pouring = false
    }
    :mute => tab.click("Mute")
    :next_glass if not model.is_dry and not model.is_pouring => {
      tab.click("Next glass")
      model.is_dry = true
      model.has_had_chance = not model.is_stopped
    }
    else => {}
  }
}

test "whenever the sound stops, a glass takes water only after a chance to hear it" (
  is_tapping: Bool,
  steps: [Step; 16],
) {
  set_time_limit(120s)
  tab = start_game()
  tab.set_frame_rate(2)
  if is_tapping { tab.click("Tap to pour") }
  var model = Model { is_tapping }
  for step in steps {
    take_step(tab, edit model, step)
    wait(1s)
    expect tab.count(css(".own .water")) == if model.is_dry { 0 } else { 1 }
    expect tab.count(css(".pour.held")) == if model.is_pouring { 1 } else { 0 }
    expect tab.is_visible("Hear the glasses") == (model.is_dry and not model.has_had_chance)
  }
}
