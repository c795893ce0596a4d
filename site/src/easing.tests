// Easing a pour on the bench. test/easing.mjs has the bare clicks, and the sound.
import test_tabs { BrowserTab, css, wait }
import ./cupboard { Cupboard }
import ./helpers {
  Hand, KnownCupboard, QuietSpeaker, caption, latest_duet, lift, pour_for, put_down, reload,
  start_game, sung, true_hold,
}
import ./speaker { Speaker }

with test_tabs, Cupboard = KnownCupboard {}, Speaker = QuietSpeaker {}

fn is_eased(tab: BrowserTab) -> Bool { tab.attribute("Ease", "aria-pressed") == "true" }

fn ease_after(time: Duration) -> BrowserTab {
  tab = start_game()
  tab.key_down("space")
  wait(time)
  tab.press("e")
  tab
}

test "E eases a pour to a fifth of its speed, at any frame rate, and its repeats don't count" {
  (eased, verdict, measure) = each(
    (5s, "It sings! 100 points", "Do is dead true."),
    (6s, "It sings! 95 points", "Do is 1.3 cents flat."),
    (1s, "A gentle waver. 78 points", "Do is 5.5 cents sharp: you let go early."),
  )
  tab = start_game()
  tab.set_frame_rate(each(1, 30))
  tab.key_down("space")
  wait(7400ms)
  tab.key_down("e")
  wait(500ms)
  if each(false, true) { tab.key_repeat("e") } else { tab.key_up("e") }
  wait(eased - 500ms)
  tab.key_up("space")
  expect caption(tab) == [verdict, measure]
}

test "each way of switching counts once, shows, and leaves the focus on the pour button" {
  way = each("e", "shift+e", "mouse", "finger")
  tab = start_game()
  if each(false, true) { tab.click("Tap to pour") }
  expect tab.is_disabled("Ease")
  tab.key_down("space")
  for (was_eased, heading) in [(false, "Easing…"), (true, "Listen…"), (false, "Easing…")] {
    wait(1s)
    expect is_eased(tab) == was_eased
    match way {
      "mouse" => tab.click("Ease")
      "finger" => tab.tap("Ease")
      else => tab.press(way)
    }

    expect caption(tab)[0] == heading and tab.is_focused(css(".pour"))
  }
}

test "the mouse switches as it goes down, however long it stays" {
  tab = start_game()
  tab.key_down("space")
  wait(7400ms)
  tab.hover("Ease")
  tab.pointer_down()
  wait(2s)
  tab.pointer_up()
  wait(3s)
  tab.key_up("space")
  expect caption(tab)[1] == "Do is dead true."
}

test "the browser's own shortcuts with E ease nothing" {
  tab = start_game()
  tab.key_down("space")
  tab.press(each("ctrl+e", "alt+e", "meta+e"))
  expect caption(tab)[0] == "Listen…"
}

test "a second finger switches with each tap, and none ends the pour" {
  set_time_limit(120s)
  tab = start_game()
  tab.finger_down("Hold to pour", 60.0, 20.0)
  wait(4500ms)
  for _ in 0..12 {
    wait(500ms)
    tab.finger_down("Ease", 40.0, 20.0, finger: 2)
    tab.finger_up(finger: 2)
  }

  wait(300ms)
  tab.finger_up()
  expect caption(tab) == ["It sings! 100 points", "Do is dead true."]
}

test "easing before the jug has tipped spills nothing, and the next hold starts uneased" {
  tab = ease_after(200ms)
  wait(200ms)
  tab.key_up("space")
  expect tab.count(css(".own .water")) == 0 and tab.is_disabled("Ease") and not is_eased(tab)
  pour_for(tab, true_hold)
  expect caption(tab)[1] == "Do is dead true."
}

test "the gush is eased too" {
  (eased, verdict, measure) = each(
    (30_200ms, "A little sour. 46 points", "Do is 13.6 cents sharp: you let go early."),
    (40_200ms, "It sings! 100 points", "Do is dead true."),
  )
  tab = ease_after(200ms)
  wait(eased)
  tab.key_up("space")
  expect caption(tab) == [verdict, measure]
}

test "the advice says the same on both sides of true, until the glass is full" {
  tab = ease_after(200ms)
  advice = caption(tab)
  expect advice[0] == "Easing…"
  for _ in 0..499 {
    wait(200ms)
    expect caption(tab) == advice
  }

  wait(600ms)
  expect caption(tab)[0] == "It's full."
}

fn stream(tab: BrowserTab) -> (F64, F64) {
  width = tab.attribute(css(".stream"), "stroke-width")?.to_float() else panic("it has no width")
  (width, latest_duet().flow)
}

test "eased, the jug tips back, and the stream looks and sounds thinner until it's restored" {
  tab = start_game()
  tab.key_down("space")
  wait(5s)
  (width, flow) = stream(tab)
  tab.press("e")
  (eased_width, eased_flow) = stream(tab)
  expect 1.0 < eased_width < 0.7 * width and 0.0 < eased_flow < 0.7 * flow
  expect tab.count(css(".tipped.eased")) == 1
  tab.press("e")
  expect stream(tab) == (width, flow) and tab.count(css(".tipped:not(.eased)")) == 1
}

test "the bench's advice mentions easing, before a pour and during it" {
  tab = start_game()
  expect tab.has_text(css(".caption"), "ease as it slows")
  tab.key_down("space")
  expect tab.has_text(css(".caption"), "Ease to creep up on it.")
}

test "E does nothing to a dry glass, and an eased glass is a reference like any other" {
  tab = start_game()
  pour_for(tab, 9400ms)
  tab.click("Tap to pour")
  tab.click("Next glass")
  wait(1s)
  before = tab.screen()
  tab.press("e")
  expect tab.screen() == before
  tab.click("Start pouring")
  wait(7400ms)
  tab.click("Ease")
  wait(6s)
  tab.click("Stop pouring")
  wait(1s)
  expect caption(tab) == ["It sings! 94 points", "High Do is 1.5 cents flat."]
  expect sung().1 == 764.23
  tab.click("Next glass")
  tab.press("space")
  wait(true_hold)
  tab.press("space")
  expect caption(tab) == ["It sings! 100 points", "Fa is dead true."]
}

test "leaving or reloading ends an eased pour, and nothing adds a drop afterward" {
  tab = ease_after(7400ms)
  wait(2500ms)
  if each(true, false) { reload(tab) } else { tab.hide() }
  tab.show()
  tab.press("e")
  wait(2s)
  expect tab.is_disabled("Ease") and not is_eased(tab)
  expect caption(tab)
    == ["Sweet. 87 points", "Do is 3.4 cents sharp: the pour ended when you left the page."]
}

type Gap = Int where 0 <= it <= 3000

test "an eased glass is the very one that a shorter plain hold makes" (gaps: [Gap; 4]) {
  set_time_limit(120s)
  tab = start_game()
  tab.set_frame_rate(1)
  tab.key_down("space")
  var now = 0, fifths = 0
  for turn, gap in gaps {
    wait(Duration.from_ms(gap))
    tab.press("e")
    eased = if turn % 2 == 1 { max(0, now + gap - max(now, 400)) } else { 0 }
    fifths += eased + 5 * (gap - eased)
    now += gap
  }

  tab.key_up("space")
  plain = start_game()
  plain.set_frame_rate(1)
  pour_for(plain, Duration.from_ms(fifths / 5))
  expect plain.stored(:session, "place") is some(kept) and tab.stored(:session, "place") == kept
}

const pointers: List<Hand> = [:mouse, :finger]

fn slide(tab: BrowserTab, pointer: Hand, target: Str, x: F64 = 40.0) {
  if pointer == :finger { tab.finger_move(target, x, 20.0) } else { tab.point_at(target, x, 20.0) }
}

fn slide_out_and_back(tab: BrowserTab, pointer: Hand) {
  for (target, time) in [("Ease", 2s), (css(".stage"), 2s), (css(".pour"), 3s)] {
    wait(time)
    slide(tab, pointer, target)
  }
}

test "sliding onto Ease eases, sliding back restores, and the table changes nothing" {
  set_time_limit(120s)
  pointer = pointers[each(0..2)]
  plain = start_game()
  pour_for(plain, 9400ms)
  tab = start_game()
  put_down(tab, pointer, css(".pour"))
  slide_out_and_back(tab, pointer)
  wait(6400ms)
  lift(tab, pointer)
  expect caption(tab)[0] == "A gentle waver. 73 points"
  expect plain.stored(:session, "place") is some(kept) and tab.stored(:session, "place") == kept
}

test "a mouse that isn't holding the jug eases nothing, even if its button is down" {
  set_time_limit(120s)
  tab = start_game()
  tab.key_down("space")
  if each(false, true) { put_down(tab, :mouse, css(".pour")) }
  slide_out_and_back(tab, :mouse)
  wait(1400ms)
  tab.key_up("space")
  expect caption(tab)[1] == "Do is dead true."
}

test "moving about on one button doesn't undo E" {
  set_time_limit(120s)
  pointer = pointers[each(0..2)]
  tab = start_game()
  put_down(tab, pointer, css(".pour"))
  tab.press("e")
  slide(tab, pointer, css(".pour"), x: 90.0)
  expect is_eased(tab)
  slide(tab, pointer, "Ease")
  expect is_eased(tab) and tab.is_focused(css(".pour"))
  tab.press("e")
  slide(tab, pointer, "Ease", x: 60.0)
  expect not is_eased(tab)
}

test "letting go on another button ends the pour, and presses nothing" {
  set_time_limit(120s)
  (pointer, target) = (pointers[each(0..2)], each("Ease", "Mute"))
  tab = start_game()
  put_down(tab, pointer, css(".pour"))
  wait(true_hold)
  slide(tab, pointer, target)
  lift(tab, pointer)
  wait(1s)
  expect caption(tab)[1] == "Do is dead true." and tab.count(css("[aria-pressed=true]")) == 0
}
