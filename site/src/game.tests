// Random presses, set beside a plain account of which press pours which glass, and for how long.
import random
import test_tabs { BrowserTab, css, wait }
import ./cupboard { Cupboard }
import ./glass { Glass }
import ./helpers { KnownCupboard, QuietSpeaker, reload, start_game }
import ./jug
import ./scale
import ./speaker { Speaker }
import ./wording

with test_tabs, Cupboard = KnownCupboard {}, Speaker = QuietSpeaker {}

type Hand = space | mouse
type Step = press(Hand) | let_go(Hand) | look_away | reload | next_glass

const steps: List<Step> = [
  :press(:space), :press(:mouse), :let_go(:space), :let_go(:mouse), :look_away, :reload,
  :next_glass,
]

// One of these follows each step, while there's a glass to pour.
type Nudge = press_e | slide_to_ease | slide_to_pour | nothing

// In milliseconds, and whole frames. Two of the first, or one of the second, still spill nothing.
const pauses = [200, 400, 1000, 4000]

// `holds` has how long a plain hold would have taken to pour each finished glass.
data Model {
  is_tapping: Bool,
  down: List<Hand> = [],
  pouring: Hand? = none,
  held: Int = 0,
  is_eased: Bool = false,
  is_mouse_on_ease: Bool = false,
  holds: List<Int> = [],
  has_dry_glass: Bool = true,
  was_left: Bool = false,
}

fn Model.end_hold(edit self, by_leaving: Bool = false) {
  if @pouring is not none and @held > 400 {
    @holds.push(@held)
    @has_dry_glass = false
    @was_left = by_leaving
  }

  @pouring = none
  @is_eased = false
}

// Every pause is a whole number of fifths, so there's nothing to round.
fn Model.wait(edit self, pause: Int) {
  tipping = (400 - @held).clamp(0, pause)
  @held += tipping + (pause - tipping) / if @is_eased { 5 } else { 1 }
}

fn nudge(tab: BrowserTab, edit model: Model, how: Nudge) {
  match how {
    :press_e => {
      tab.press("e")
      model.is_eased = model.pouring is not none and not model.is_eased
    }
    :slide_to_ease | :slide_to_pour if model.down.has(:mouse) and model.pouring is not none => {
      is_to_ease = how == :slide_to_ease
      tab.point_at(css(if is_to_ease { ".ease" } else { ".pour" }), 40.0, 20.0)
      if model.pouring == :mouse and not model.is_tapping and model.is_mouse_on_ease != is_to_ease {
        model.is_eased = is_to_ease
      }

      model.is_mouse_on_ease = is_to_ease
    }
    else => {}
  }
}

fn take_step(tab: BrowserTab, edit model: Model, step: Step) {
  match step {
    :press(hand) if model.has_dry_glass and not model.down.has(hand) => {
      if hand == :space {
        tab.key_down("space")
      } else {
        tab.hover(css(".pour"))
        tab.pointer_down()
        model.is_mouse_on_ease = false
      }

      model.down.push(hand)
      if model.pouring is none {
        model.pouring = hand
        model.held = 0
      } else if model.is_tapping {
        model.end_hold()
      }
    }
    :let_go(hand) if model.down.has(hand) => {
      if hand == :space { tab.key_up("space") } else { tab.pointer_up() }
      model.down.retain(other => other != hand)
      if model.pouring == hand and not model.is_tapping { model.end_hold() }
    }
    :look_away => {
      tab.hide()
      wait(2s)
      tab.show()
      model.end_hold(by_leaving: true)
    }
    :reload => {
      reload(tab)
      model.end_hold(by_leaving: true)
    }
    :next_glass if not model.has_dry_glass and not model.down.has(:mouse) => {
      wait(600ms)
      tab.click("Next glass")
      model.has_dry_glass = true
    }
    else => {}
  }
}

// It needs Chromium, which is slow to start, so it plays a few whole games and not many short ones.
test "each glass gets one pour, as long as its hold or the time between its taps, less easing" {
  set_time_limit(300s)
  seed = each(0..3)
  var rng = random.new(seed), nudges = random.new(seed + 3)
  tab = start_game()
  tab.click("Ears only")
  var model = Model { is_tapping: each(false, true) }
  if model.is_tapping { tab.click("Tap to pour") }
  while model.holds.size < 8 {
    take_step(tab, edit model, steps[rng.below(steps.size)])
    if model.has_dry_glass {
      nudge(tab, edit model, Nudge.all[nudges.below(Nudge.all.size)])
    }

    pause = pauses[rng.below(pauses.size)]
    wait(Duration.from_ms(pause))
    model.wait(pause)
    expect tab.count(css(".ease[aria-pressed=true]")) == if model.is_eased { 1 } else { 0 }
    expect tab.count(css(".pour")) == if model.has_dry_glass { 1 } else { 0 }
    expect tab.count(css(".pour.held")) == if model.pouring is none { 0 } else { 1 }
    expect tab.texts(css(".progress b")).count(points => points != "·") == model.holds.size
    if not model.has_dry_glass {
      water = jug.water_after(model.holds[model.holds.size - 1])
      note = scale.tuning_order[model.holds.size - 1]
      slip = Glass { note, reference: 0, true_after: 8400, water }.slip()
      expect tab.has_text(css(".caption"), " is {wording.sharp_or_flat(slip)}")
      expect tab.has_text(css(".caption"), "you left the page") == model.was_left
    }
  }
}
