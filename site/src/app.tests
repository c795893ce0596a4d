// These run the page with its real speaker and cupboard. A fake speaker can't be reached from a tab
// that's unloading, so the tests that reload without hiding it first belong here.
import test_tabs { css, open_tab, wait }
import ./helpers { start_game, uneven_link }

with test_tabs

test "the first screen shows eight different glasses, from low to high" {
  tab = open_tab("/")
  expect tab.texts(css(".shelf .name")) == ["Do", "Re", "Mi", "Fa", "Sol", "La", "Ti", "High Do"]
  bowls = List.filled_by(8, i => tab.attribute(css(".place:nth-child({i + 1}) .bowl"), "d"))
  expect Set.of(bowls).size == 8
}

test "the first screen warns of late sound" {
  expect open_tab("/").has_text(css("hgroup"), "Wireless headphones can lag.")
}

test "the first screen tells of easing" {
  expect open_tab("/").has_text(css(".how"), "Ease the stream.")
}

test "Ears only hides the knot, and is remembered" {
  tab = start_game()
  expect tab.count(css(".knot")) == 1
  tab.click("Ears only")
  expect tab.count(css(".knot")) == 0
  tab.reload()
  expect tab.count(css(".stage")) == 1 and tab.count(css(".knot")) == 0
}

test "the top bar's four buttons fit side by side on a phone" {
  width = each(320, 375, 450, 641)
  tab = open_tab(uneven_link)
  tab.resize(width, 568)
  boxes = tab.bounding_boxes(css("header button"))
  expect boxes.size == 4 and not tab.overflows_horizontally(css("header button"))
  expect boxes.all(box => box.x >= 0.0 and box.x + box.width <= F64(width) and box.y == boxes[0].y)
}

test "every screen fits a phone, and the pour button needs no scrolling" {
  (width, height) = each((320, 568), (360, 640), (780, 360))
  tab = open_tab(uneven_link)
  tab.set_frame_rate(5)
  tab.resize(width, height)
  for label in ["Start over", "Show me how", "Start tuning"] {
    expect not tab.overflows_horizontally(css("html"))
    tab.click(label)
  }

  button = tab.bounding_box("Hold to pour")
  expect button.y + button.height <= F64(height) and not tab.overflows_horizontally(css("html"))
}

test "Ease is big enough for a thumb, and nothing moves or scrolls in a pour" {
  set_time_limit(120s)
  (width, height) = each((320, 568), (568, 320), (390, 844), (667, 375), (1280, 800))
  tab = start_game()
  tab.resize(width, height)
  if each(false, true) { tab.click("Tap to pour") }
  boxes = tab.bounding_boxes(css(".controls button"))
  expect boxes.size == 2 and not boxes[0].overlaps(boxes[1])
  expect boxes.all(box => box.width >= 80.0 and box.height >= 48.0)
  tab.hover(css(".pour"))
  tab.pointer_down()
  for heading in ["Listen…", "Easing…"] {
    wait(1s)
    expect tab.texts(css(".caption h2")) == [heading]
    expect tab.bounding_boxes(css(".controls button")) == boxes
    expect tab.bounding_box(css("main")).height == F64(height)
    expect not tab.overflows_horizontally(css("html, .controls, .controls button"))
    tab.press("e")
  }
}

test "random clicks and keys never break the page" {
  set_time_limit(120s)
  tab = open_tab(each("/", uneven_link))
  tab.set_frame_rate(5)
  tab.run_random_steps(40)
}
