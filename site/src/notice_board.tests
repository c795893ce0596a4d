import test_tabs { css, wait }
import ./cupboard { Cupboard }
import ./helpers {
  KnownCupboard, QuietSpeaker, broken_link, caption, play_through, start_game, true_hold,
  uneven_pours, visit,
}
import ./speaker { Speaker }

with test_tabs, Cupboard = KnownCupboard {}, Speaker = QuietSpeaker {}

const copied = "Link copied. Whoever opens it can play these glasses."
const broken = "That link's set of glasses is broken, but you can tune your own."
const unsaved = "Your changes couldn't be saved on this device."

test "a finger pours at once after a link is copied" {
  set_time_limit(120s)
  tab = play_through(uneven_pours)
  tab.resize(320, 568)
  tab.click("Copy a link")
  tab.click("Tune a new set")
  expect tab.is_visible(copied)
  box = tab.bounding_box("Hold to pour")
  tab.finger_down("Hold to pour", box.width / 2.0, box.height / 2.0)
  wait(true_hold)
  tab.finger_up()
  expect caption(tab)[0] == "It sings! 100 points"
}

test "Hear the glasses can be pressed under a broken link's warning"
    with Speaker = QuietSpeaker { sound: :stopped } {
  set_time_limit(120s)
  (width, height) = each((320, 568), (740, 360))
  tab = start_game()
  tab.resize(width, height)
  visit(tab, broken_link)
  expect not tab.bounding_box(css(".toast")).overlaps(tab.bounding_box("Hear the glasses"))
  tab.tap("Hear the glasses")
  expect tab.is_visible(broken) and tab.is_visible("Hold to pour")
}

test "a choice that can't be saved leaves Stop pouring where it was" {
  set_time_limit(120s)
  tab = start_game()
  tab.resize(320, 568)
  tab.click("Tap to pour")
  tab.set_storage_full(true)
  boxes = tab.bounding_boxes(css(".controls button"))
  tab.tap("Start pouring")
  wait(2s)
  tab.tap("Ears only")
  expect tab.has_text(css("[role=alert]"), unsaved)
  expect tab.bounding_boxes(css(".controls button")) == boxes
  expect not boxes.any(box => box.overlaps(tab.bounding_box(css("[role=alert]"))))
  wait(true_hold - 2s)
  tab.tap("Stop pouring")
  expect caption(tab)[0] == "It sings! 100 points"
}

test "dismissing a notice neither ends a held pour nor keeps it from ending" {
  set_time_limit(120s)
  key = each("space", "enter")
  tab = start_game()
  visit(tab, broken_link)
  tab.set_storage_full(true)
  tab.key_down(key)
  tab.click("Ears only")
  for notice in [".toast", "[role=alert]"] {
    wait(1s)
    tab.click(css("{notice} button"))
  }

  expect not tab.is_visible(broken) and not tab.has_text(css("body"), unsaved)
  wait(true_hold - 2s)
  tab.key_up(key)
  expect caption(tab)[0] == "It sings! 100 points"
}
