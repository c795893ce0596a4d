// bench.tests has the keys that stay down, and tapping.tests and test/tapping.mjs have the stray
// presses that matter only with Tap to pour on.
import test_tabs { BrowserTab, css, open_tab, wait }
import ./cupboard { Cupboard }
import ./helpers { KnownCupboard, QuietSpeaker, pour_for, uneven_link }
import ./speaker { Speaker }

with test_tabs, Cupboard = KnownCupboard {}, Speaker = QuietSpeaker {}

// Opens a screen that has this button.
fn come_to(label: Str, width: Int, height: Int) -> BrowserTab {
  tab = open_tab(if label == "Tune your own" { uneven_link } else { "/" })
  tab.set_frame_rate(1)
  tab.resize(width, height)
  if label is "Start over" | "Hear them play" { tab.click("Start tuning") }
  if label == "Hear them play" {
    for turn in 0..8 {
      pour_for(tab, 600ms)
      if turn < 7 { tab.click("Next glass") }
    }
  }

  tab
}

test "a double tap that changes the screen presses nothing on the next one" {
  set_time_limit(120s)
  (label, heading) = each(
    ("Start tuning", "Tune Do in unison with the maker's glass"),
    ("Show me how", "What to listen for"),
    ("Start over", "Pour Until It Sings"),
    ("Tune your own", "Tune Do in unison with the maker's glass"),
    ("Hear them play", "Fit for a haunted house"),
  )
  (width, height, across, down) =
    each((320, 568, 0.5, 0.8), (375, 667, 0.7, 0.7), (375, 667, 0.843, 0.735), (844, 390, 0.3, 0.5))
  tab = come_to(label, width, height)
  box = tab.bounding_box(label)
  tab.point_at(label, box.width * across, box.height * down)
  for _ in 0..2 {
    tab.pointer_down()
    tab.pointer_up()
    wait(200ms)
  }

  expect tab.texts(css("h1")) == [heading]
  expect tab.count(css("header [aria-pressed=true], .place .singing, .pitch :checked")) == 0
  if label == "Hear them play" {
    expect tab.texts(css(".programme [aria-pressed=true], .play"))
      == ["Joy to the World", "Stop", "Play a perfect set"]
    expect tab.texts(css(".programme p")) == ["These are the very pitches that were poured."]
  }
}
