import test_tabs { BrowserTab, css, open_tab, wait }
import ./player { QuietSpeaker, caption }
import ./speaker { Speaker }

with test_tabs, Speaker = QuietSpeaker {}

fn open_lesson() -> BrowserTab {
  tab = open_tab("/")
  tab.set_frame_rate(5)
  tab.click("Show me how")
  tab
}

test "the lesson pours a glass until it's true, and can be heard again" {
  tab = open_lesson()

  // The dry glass is 175.236 cents sharp of 384 Hz, which is 424.9 Hz.
  expect tab.texts(css(".rate")) == ["40.9 throbs a second"]
  wait(10s)
  expect caption(tab)[0] == "The throb slows" and tab.count(css(".stream")) == 1
  wait(10s)
  expect caption(tab)[0] == "Still. Let go!" and tab.count(css(".stream")) == 0
  expect tab.texts(css(".rate")) == ["0.0 throbs a second"]
  expect Speaker.sing.calls.last()?.args.duet?.own.hertz == 384.0
  expect tab.count(css(".knot")) == 1
  tab.click("Ears only")
  expect tab.count(css(".knot")) == 0
  tab.click("Again")
  expect caption(tab)[0] == "Two glasses, out of tune"
}

// Waits through the three seconds before the pour and the eleven of it, to the frame that eases.
fn wait_for_easing(tab: BrowserTab) {
  wait(13_950ms)
  expect caption(tab)[0] == "Slower, and slower…" and tab.count(css(".eased")) == 0
  for _ in 0..100 {
    if caption(tab)[0] != "Easing…" { wait(5ms) }
  }

  expect caption(tab)[0] == "Easing…" and tab.count(css(".tipped.eased")) == 1
}

test "the lesson eases after 11 seconds of pouring, and is true at 16" {
  tab = open_lesson()
  tab.set_frame_rate(each(5, 60))
  wait_for_easing(tab)
  expect tab.texts(css(".rate")) == ["1.6 throbs a second"]
  wait(4700ms)
  expect caption(tab)[0] == "Easing…"
  wait(320ms)
  expect caption(tab)[0] == "Still. Let go!" and tab.texts(css(".rate")) == ["0.0 throbs a second"]
}

test "a lesson that's cut short leaves nothing in the player's glass" {
  tab = open_lesson()
  wait(8s)
  tab.click("Start tuning")
  wait(2s)
  expect caption(tab)[0] == "Glass 1 of 8, the burgundy glass"
  expect tab.count(css(".own .water")) == 0
  tab.click("Start over")
  tab.click("Show me how")
  expect caption(tab)[0] == "Two glasses, out of tune"
}
