import test_tabs { css, wait }
import ./cupboard { Cupboard }
import ./helpers { KnownCupboard, QuietSpeaker, caption, pour_for, start_game, true_hold }
import ./speaker { Speaker }

with test_tabs, Cupboard = KnownCupboard {}, Speaker = QuietSpeaker {}

test "a true pour earns full marks, and becomes the next reference" {
  tab = start_game()
  expect tab.texts(css("h1")) == ["Tune Do in unison with the maker's glass"]
  pour_for(tab, true_hold)
  expect caption(tab) == ["It sings! 100 points", "Do is dead true."]
  water = tab.attribute(css(".own .water"), "d")
  tab.click("Next glass")
  expect tab.texts(css("h1")) == ["Tune High Do an octave above Do"]
  expect tab.attribute(css(".reference .water"), "d") == water
  expect tab.count(css(".own .water")) == 0
}

// A second's trickle is 2,500 parts, which is worth about 6.9 cents in the burgundy glass.
test "letting go early leaves a glass sharp, and late leaves it flat" {
  (hold, expected) = each(
    (7400ms, "Do is 6.8 cents sharp: you let go early."),
    (9400ms, "Do is 6.9 cents flat: you let go late."),
  )
  tab = start_game()
  pour_for(tab, hold)
  expect caption(tab) == ["A gentle waver. 73 points", expected]
}

test "a true pour after a bad one still earns full marks" {
  tab = start_game()
  pour_for(tab, 9400ms)
  tab.click("Next glass")
  pour_for(tab, true_hold)
  expect caption(tab) == ["It sings! 100 points", "High Do is dead true."]
  expect tab.texts(css("h1, .stage text")) == ["Tune High Do an octave above Do", "Do", "High Do"]
  expect tab.texts(css(".progress b")) == ["73", "100", "·", "·", "·", "·", "·", "·"]
  expect tab.texts(css("[aria-current=step] span")) == ["High Do"]
}

test "a click spills nothing, and leaves the pour unspent" {
  tab = start_game()
  tab.click("Hold to pour")
  expect caption(tab)[0] == "Not a drop yet." and tab.count(css(".own .water")) == 0
  pour_for(tab, true_hold)
  expect caption(tab)[0] == "It sings! 100 points"
}

test "a poured glass takes no more water" {
  tab = start_game()
  pour_for(tab, 7400ms)
  water = tab.attribute(css(".own .water"), "d")
  tab.click(css("h1"))
  pour_for(tab, 1s)
  expect tab.attribute(css(".own .water"), "d") == water
  expect caption(tab)[0] == "A gentle waver. 73 points"
}

test "the jug stops at the brim" {
  tab = start_game()
  tab.key_down("space")
  wait(30s)
  expect caption(tab)[0] == "It's full."
  tab.key_up("space")
  expect caption(tab) == ["Ouch. 0 points", "Do is 91.3 cents flat: you let go late."]
}

test "the pointer pours even if it slides off the button" {
  tab = start_game()
  tab.hover("Hold to pour")
  tab.pointer_down()
  wait(2s)
  tab.point_at(css("h1"), 5.0, 5.0)
  wait(true_hold - 2s)
  tab.pointer_up()
  expect caption(tab)[0] == "It sings! 100 points"
}

test "a second finger or a key neither restarts a pour nor ends it" {
  tab = start_game()
  tab.finger_down("Hold to pour", 60.0, 20.0)
  wait(2s)
  tab.finger_down("Hold to pour", 120.0, 20.0, finger: 2)
  tab.finger_up(finger: 2)
  tab.press("space")
  wait(true_hold - 2s)
  tab.finger_up()
  expect caption(tab)[0] == "It sings! 100 points"
}

test "an interrupted touch ends the pour where it was" {
  tab = start_game()
  tab.finger_down("Hold to pour", 60.0, 20.0)
  wait(7400ms)
  tab.cancel_touch()
  wait(30s)
  expect caption(tab)[1] == "Do is 6.8 cents sharp: the pour ended when you left the page."
}

test "leaving the tab ends the pour, and doesn't flood the glass" {
  tab = start_game()
  tab.set_frame_rate(60)
  tab.key_down("space")
  wait(true_hold)
  tab.hide()
  wait(30s)
  tab.show()
  wait(1s)
  tab.key_up("space")
  expect caption(tab)[0] == "It sings! 100 points"
}

test "a player who leaves in the middle of a pour isn't told that they let go" {
  tab = start_game()
  tab.set_frame_rate(60)
  tab.key_down("space")
  wait(7400ms)
  tab.hide()
  tab.show()
  expect caption(tab) == [
    "A gentle waver. 73 points",
    "Do is 6.8 cents sharp: the pour ended when you left the page.",
  ]
}

// A phone takes the finger away from the page before it shows a call or another app.
test "an interrupted pour ends at that very moment and says why, whatever it scored" {
  (hold, measure) = each(
    (7400ms, "6.8 cents sharp"),
    (8300ms, "0.6 cents sharp"),
    (true_hold, "dead true"),
    (9400ms, "6.9 cents flat"),
    (30s, "91.3 cents flat"),
  )
  is_touch = each(false, true)
  tab = start_game()
  tab.set_frame_rate(1)
  if is_touch { tab.finger_down("Hold to pour", 60.0, 20.0) } else { tab.key_down("space") }
  wait(hold)
  if is_touch { tab.cancel_touch() }
  tab.hide()
  wait(2s)
  tab.show()
  expect caption(tab)[1] == "Do is {measure}: the pour ended when you left the page."
}

test "the keyboard alone pours and moves on, and a repeating key pours nothing more" {
  key = each("space", "enter")
  tab = start_game()
  tab.key_down(key)
  wait(1s)
  tab.key_repeat(key)
  wait(true_hold - 1s)
  tab.key_up(key)
  expect caption(tab)[0] == "It sings! 100 points" and tab.is_disabled("Next glass")
  wait(600ms)
  tab.key_down(key)
  tab.key_repeat(key)
  wait(2s)
  tab.key_up(key)
  expect caption(tab)[0] == "Glass 2 of 8, the thistle" and tab.is_focused("Hold to pour")
}

test "Space pours with Ctrl, Alt or Meta down" {
  tab = start_game()
  tab.key_down(each("ctrl", "alt", "meta"))
  pour_for(tab, true_hold)
  expect caption(tab)[0] == "It sings! 100 points"
}

test "the jug tips at once, and the stream runs only while the water is rising" {
  tab = start_game()
  tab.key_down("space")
  wait(300ms)
  expect tab.count(css(".tipped")) == 1 and tab.count(css(".stream")) == 0
  wait(1s)
  expect tab.count(css(".stream")) == 1
  if each(true, false) { tab.key_up("space") } else { wait(20s) }
  expect tab.count(css(".tipped")) == 0 and tab.count(css(".stream")) == 0
}

test "moving the focus doesn't end a pour" {
  tab = start_game()
  tab.key_down("space")
  wait(2s)
  tab.press("tab")
  tab.click("Ears only")
  wait(true_hold - 2s)
  tab.key_up("space")
  expect caption(tab)[0] == "It sings! 100 points"
}

// In Chromium, lifting Space presses a focused button if the mouse is down on it.
test "a Space that's left over from a pour doesn't press the next button" {
  tab = start_game()
  tab.point_at("Hold to pour", 100.0, 20.0)
  tab.pointer_down()
  tab.key_down("space")
  wait(1s)
  tab.hide()
  wait(2s)
  tab.show()
  wait(200ms)
  tab.key_up("space")
  wait(200ms)
  expect caption(tab)[0] == "Ouch. 0 points"
}
