import test_tabs { BrowserTab, css, wait }
import ./helpers { QuietSpeaker, caption, latest_duet, open_first_screen, sung }
import ./speaker { Speaker }

with test_tabs, Speaker = QuietSpeaker {}

fn open_lesson(is_concert: Bool = false) -> BrowserTab {
  tab = open_first_screen(is_concert: is_concert)
  tab.click("Show me how")
  tab
}

test "the lesson pours a glass until it's true, and can be heard again" {
  tab = open_lesson()

  // The dry glass is 175.236 cents sharp of 384 Hz, which is 424.9 Hz.
  expect tab.texts(css(".rate")) == ["40.9 throbs a second"]
  wait(10s)
  expect caption(tab)[0] == "The throb slows" and tab.count(css(".stream")) == 1
  wait(10s)
  expect caption(tab)[0] == "Still. Let go!" and tab.count(css(".stream")) == 0
  expect tab.texts(css(".rate")) == ["0.0 throbs a second"]
  expect latest_duet().own.hertz == 384.0
  expect tab.count(css(".knot")) == 1
  tab.click("Ears only")
  expect tab.count(css(".knot")) == 0
  tab.click("Again")
  expect caption(tab)[0] == "Two glasses, out of tune"
}

// Waits through the three seconds before the pour and the eleven of it, to the frame that eases.
fn wait_for_easing(tab: BrowserTab) {
  wait(13_950ms)
  expect caption(tab)[0] == "Slower, and slower…" and tab.count(css(".eased")) == 0
  for _ in 0..100 {
    if caption(tab)[0] != "Easing…" { wait(5ms) }
  }

  expect caption(tab)[0] == "Easing…" and tab.count(css(".tipped.eased")) == 1
}

test "the lesson eases after 11 seconds of pouring, and is true at 16" {
  set_time_limit(120s)
  tab = open_lesson()
  tab.set_frame_rate(each(5, 60))
  wait_for_easing(tab)
  expect tab.texts(css(".rate")) == ["1.6 throbs a second"]
  wait(4700ms)
  expect caption(tab)[0] == "Easing…"
  wait(320ms)
  expect caption(tab)[0] == "Still. Let go!" and tab.texts(css(".rate")) == ["0.0 throbs a second"]
}

test "a lesson that's cut short leaves nothing in the player's glass" {
  tab = open_lesson()
  wait(8s)
  tab.click("Start tuning")
  wait(2s)
  expect caption(tab)[0] == "Glass 1 of 8, the burgundy glass"
  expect tab.count(css(".own .water")) == 0
  tab.click("Start over")
  tab.click("Show me how")
  expect caption(tab)[0] == "Two glasses, out of tune"
}

test "Hear a third does the same for La against a pure Fa, and leaves Do dry and uneased" {
  set_time_limit(120s)
  tab = open_lesson()
  wait(each(0s, 16s))
  tab.set_frame_rate(each(5, 60))
  tab.click("Hear a third")
  expect tab.texts(css(".stage text")) == ["Fa", "La"]
  expect caption(tab)[1].contains("a faint, high shimmer")
  wait_for_easing(tab)
  expect tab.texts(css(".rate")) == ["12.8 throbs a second"] and sung().0 == 512.0
  wait(5020ms)
  expect tab.texts(css(".rate")) == ["0.0 throbs a second"] and sung() == (512.0, 640.0)
  tab.click("Start tuning")
  expect caption(tab)[0] == "Glass 1 of 8, the burgundy glass"
  expect tab.count(css(".own .water, .eased")) == 0
}

test "at concert pitch, both examples come down, with the same times and their real rates" {
  set_time_limit(120s)
  (is_third, rate, pitches) = each((false, "1.1", (264.0, 264.0)), (true, "8.8", (352.0, 440.0)))
  tab = open_lesson(is_concert: true)
  if is_third { tab.click("Hear a third") }
  wait_for_easing(tab)
  expect tab.texts(css(".rate")) == ["{rate} throbs a second"]
  heard = if is_third { 4.0 * sung().1 - 5.0 * sung().0 } else { sung().1 - sung().0 }
  expect heard.to_fixed(1) == rate
  wait(5020ms)
  expect tab.texts(css(".rate")) == ["0.0 throbs a second"] and sung() == pitches
  tab.click("Start tuning")
  expect caption(tab)[0] == "Glass 1 of 8, the burgundy glass" and sung().0 == 264.0
}

test "Again repeats the example that's showing, and the lesson always opens at the unison" {
  tab = open_lesson()
  tab.click("Hear a third")
  wait(16s)
  tab.click("Again")
  expect caption(tab)[0] == "La, a third above Fa" and tab.count(css(".own .water, .eased")) == 0
  wait(16s)
  if each(true, false) {
    tab.click("Hear a unison")
  } else {
    tab.click("Start over")
    tab.click("Show me how")
  }

  expect tab.texts(css(".rate")) == ["40.9 throbs a second"] and sung().0 == 384.0
  expect tab.is_visible("Hear a third")
}

test "both examples fit a small phone, either way up" {
  set_time_limit(120s)
  (width, height) = each((320, 568), (568, 320))
  tab = open_lesson()
  tab.resize(width, height)
  for label in ["Hear a third", "Hear a unison"] {
    tab.click(label)
    expect tab.bounding_box(css("main")).height == F64(height)
    expect not tab.overflows_horizontally(css("html, .buttons button"))
  }
}
