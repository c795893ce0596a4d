import test_tabs { BrowserTab, css, open_tab, role, wait }
import ./cupboard { Cupboard }
import ./helpers {
  KnownCupboard, QuietSpeaker, caption, play_through, pour_for, reload, rung, start_game, sung,
  true_hold, uneven_link, uneven_pours, visit,
}
import ./speaker { Speaker }

with test_tabs, Cupboard = KnownCupboard {}, Speaker = QuietSpeaker {}

const concert_scale = [264.0, 297.0, 330.0, 352.0, 396.0, 440.0, 495.0, 528.0]
const house_scale = [384.0, 432.0, 480.0, 512.0, 576.0, 640.0, 720.0, 768.0]

fn pure_scale(is_concert: Bool) -> List<F64> {
  if is_concert { concert_scale } else { house_scale }
}

fn ring_keys(tab: BrowserTab, keys: [Int]) -> List<F64> {
  so_far = Speaker.ring.calls.size
  for key in keys { tab.press("{key}") }
  rung(skipped: so_far)
}

// The pitches in the tune's opening, which has the whole scale, from low to high.
fn played_by(tab: BrowserTab, label: Str) -> List<F64> {
  if tab.is_visible("Stop") { tab.click("Stop") }
  so_far = Speaker.ring.calls.size
  tab.click(label)
  wait(6s)
  var pitches = List<F64>()
  for hertz in rung(skipped: so_far).sorted() {
    if not pitches.has(hertz) { pitches.push(hertz) }
  }

  pitches
}

test "the switch is off at first, lowers the first screen's glasses, and is remembered" {
  tab = open_tab("/")
  expect not tab.is_checked(role(:switch, "Concert pitch"))
  expect tab.texts(css("#pitch-hint")) == ["Puts La at 440 Hz."]
  expect ring_keys(tab, [1, 6, 8]) == [384.0, 640.0, 768.0]
  tab.click("Concert pitch")
  expect ring_keys(tab, [1, 6, 8]) == [264.0, 440.0, 528.0]
  reload(tab)
  expect tab.is_checked("Concert pitch") and ring_keys(tab, [6]) == [440.0]
  tab.click("Concert pitch")
  tab.click("Start tuning")
  expect sung().0 == 384.0
}

test "Space and Enter each work the switch once, as they do Ears only" {
  key = each("space", "enter")
  tab = open_tab(each("/", uneven_link))
  tab.focus("Concert pitch")
  for is_on in [true, false] {
    tab.key_down(key)
    tab.key_repeat(key)
    tab.key_up(key)
    expect tab.is_checked("Concert pitch") == is_on
  }
}

test "at concert pitch, each pour is sung and scored from a maker's glass of 264 Hz" {
  tab = start_game(is_concert: true)
  expect sung().0 == 264.0
  pour_for(tab, 9400ms)
  expect caption(tab) == ["A gentle waver. 73 points", "Do is 6.9 cents flat: you let go late."]
  expect sung() == (264.0, 262.94)
  tab.click("Next glass")
  pour_for(tab, true_hold)
  expect caption(tab)[0] == "It sings! 100 points" and sung() == (262.94, 525.87)
  tab.click("Next glass")
  pour_for(tab, 7400ms)
  expect caption(tab) == ["A gentle waver. 72 points", "Fa is 7.1 cents sharp: you let go early."]
  expect sung() == (525.87, 352.04)
}

test "at concert pitch, easing counts just the same" {
  tab = start_game(is_concert: true)
  tab.key_down("space")
  wait(7400ms)
  tab.press("e")
  wait(6s)
  tab.key_up("space")
  expect caption(tab) == ["It sings! 95 points", "Do is 1.3 cents flat."] and sung().1 == 263.79
}

// A dry Do throbs 34.6 times a second, or 23.8 at concert pitch. The calm is 10 / (10 + that).
test "the knot shows the throb of the set's own pitch" {
  (is_concert, calm) = each((false, "0.22"), (true, "0.29"))
  tab = start_game(is_concert: is_concert)
  tab.store(:local, "concert-pitch", "{not is_concert}")
  expect tab.attribute(css(".knot"), "style") is some(style) and style.contains(calm)
}

test "eight true pours at concert pitch put La at 440 Hz, in the tune too" {
  tab = play_through(List.filled(8, 0), is_concert: true)
  expect tab.texts(css(".score, .story"))
    == ["800 of 800 points", "It didn't. Every glass is dead true."]
  expect tab.is_checked("Concert pitch")
  expect tab.texts(css("#pitch-hint")) == ["Puts La at 440 Hz in your next set."]
  expect ring_keys(tab, [1, 2, 3, 4, 5, 6, 7, 8]) == concert_scale
  expect played_by(tab, "Play this set") == concert_scale
  expect played_by(tab, "Play a perfect set") == concert_scale
  tab.click("Tune a new set")
  expect sung().0 == 264.0
}

test "the same pours show the same points and cents at either pitch, and share one best" {
  set_time_limit(120s)
  figures = css("h1, .score, .story, .drift, tbody tr")
  concert = play_through(uneven_pours, is_concert: true).texts(figures)
  expect play_through(List.filled(8, -7400)).texts(css(".best")) == ["Your best is 657."]
  expect concert.size == 19 and play_through(uneven_pours).texts(figures) == concert
}

test "the last screen's switch is for the next set, and leaves this one as it was poured" {
  set_time_limit(120s)
  was_concert = each(false, true)
  poured = pure_scale(was_concert)
  tab = play_through(List.filled(8, 0), is_concert: was_concert)
  tab.click("Copy a link")
  link = tab.copied() else panic("no link was copied")
  wait(2s)
  tab.click("Concert pitch")
  wait(4s)
  expect rung().size > 8 and rung().all(hertz => poured.has(hertz))
  tab.click("Copy a link")
  expect tab.copied() == link
  expect played_by(tab, "Play a perfect set") == poured
  reload(tab)
  expect played_by(tab, "Play this set") == poured
  tab.click("Tune a new set")
  expect sung().0 == pure_scale(not was_concert)[0]
  tab.click("Start over")
  expect tab.is_checked("Concert pitch") != was_concert
}

test "another tab's switch doesn't move a set that's being poured, even after a reload" {
  was_concert = each(false, true)
  (low, high) = (pure_scale(was_concert)[0], pure_scale(was_concert)[7])
  tab = start_game(is_concert: was_concert)
  tab.key_down("space")
  wait(4s)
  tab.store(:local, "concert-pitch", "{not was_concert}")
  wait(true_hold - 4s)
  tab.key_up("space")
  expect sung() == (low, low)
  reload(tab)
  tab.click("Next glass")
  pour_for(tab, true_hold)
  expect sung() == (low, high)
  for label in ["Start over", "Put them away"] { tab.click(label) }
  expect ring_keys(tab, [1]) == [pure_scale(not was_concert)[0]]
}

test "a friend's set has its own pitch, and changes neither the switch nor the kept set" {
  is_concert = each(false, true)
  tab = start_game(is_concert: is_concert)
  visit(tab, "/?set={if is_concert { "a" } else { "c" }}{List.filled(8, "8400-70000").join("_")}z")
  expect played_by(tab, "Play this set") == pure_scale(not is_concert)
  expect played_by(tab, "Play a perfect set") == pure_scale(not is_concert)
  expect tab.is_checked("Concert pitch") == is_concert
  tab.click("Back to your set")
  expect sung().0 == pure_scale(is_concert)[0]
}

test "on both screens the switch is just under the buttons, and fits a small phone" {
  set_time_limit(120s)
  (width, height) = each((320, 568), (568, 320))
  tab = open_tab(each("/", uneven_link))
  tab.resize(width, height)
  (button, label) = (tab.bounding_box(css(".lesser")), tab.bounding_box(css(".pitch label")))
  expect 0.0 <= label.y - (button.y + button.height) <= 16.0 and label.height >= 44.0
  expect tab.bounding_boxes(css(".pitch > *"))
    .all(box => box.x >= 0.0 and box.x + box.width <= F64(width))
  expect not tab.overflows_horizontally(css("html"))
}
