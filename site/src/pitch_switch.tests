import test_tabs { BrowserTab, css, open_tab, role, wait }
import ./cupboard { Cupboard }
import ./player {
  KnownCupboard, QuietSpeaker, caption, pour_for, pour_set, reload, true_hold, uneven_link,
}
import ./speaker { Speaker }

with test_tabs, Cupboard = KnownCupboard {}, Speaker = QuietSpeaker {}

const concert_scale = [264.0, 297.0, 330.0, 352.0, 396.0, 440.0, 495.0, 528.0]

fn start_tuning(is_concert: Bool) -> BrowserTab {
  tab = open_tab("/")
  tab.set_frame_rate(5)
  if tab.is_checked("Concert pitch") != is_concert { tab.click("Concert pitch") }
  tab.click("Start tuning")
  tab
}

// The reference, and then the glass that's being tuned.
fn sung() -> (F64, F64) {
  duet = Speaker.sing.calls.last()?.args.duet else panic("nothing is singing")
  (duet.reference.hertz.round_to(2), duet.own.hertz.round_to(2))
}

fn rung_since(so_far: Int) -> List<F64> {
  Speaker.ring.calls[so_far..].map(call => call.args.hertz.round_to(2))
}

fn ring_keys(tab: BrowserTab, keys: [Int]) -> List<F64> {
  so_far = Speaker.ring.calls.size
  for key in keys { tab.press("{key}") }
  rung_since(so_far)
}

// The pitches in the tune's opening, which has the whole scale, from low to high.
fn played_by(tab: BrowserTab, label: Str) -> List<F64> {
  if tab.is_visible("Stop") { tab.click("Stop") }
  so_far = Speaker.ring.calls.size
  tab.click(label)
  wait(6s)
  var pitches = List<F64>()
  for hertz in rung_since(so_far).sorted() {
    if not pitches.has(hertz) { pitches.push(hertz) }
  }

  pitches
}

test "the switch is off at first, lowers the first screen's glasses, and is remembered" {
  tab = open_tab("/")
  expect not tab.is_checked(role(:switch, "Concert pitch"))
  expect tab.texts(css("#pitch-hint")) == ["Puts La at 440 Hz."]
  expect ring_keys(tab, [1, 6, 8]) == [384.0, 640.0, 768.0]
  tab.click("Concert pitch")
  expect ring_keys(tab, [1, 6, 8]) == [264.0, 440.0, 528.0]
  reload(tab)
  expect tab.is_checked("Concert pitch") and ring_keys(tab, [6]) == [440.0]
  tab.click("Concert pitch")
  tab.click("Start tuning")
  expect sung().0 == 384.0
}

test "Space and Enter each work the switch once, as they do Ears only" {
  key = each("space", "enter")
  tab = open_tab(each("/", uneven_link))
  tab.focus("Concert pitch")
  for is_on in [true, false] {
    tab.key_down(key)
    tab.key_repeat(key)
    tab.key_up(key)
    expect tab.is_checked("Concert pitch") == is_on
  }
}

test "at concert pitch, each pour is sung and scored from a maker's glass of 264 Hz" {
  tab = start_tuning(true)
  expect sung().0 == 264.0
  pour_for(tab, 9400ms)
  expect caption(tab) == ["A gentle waver. 73 points", "Do is 6.9 cents flat: you let go late."]
  expect sung() == (264.0, 262.94)
  tab.click("Next glass")
  pour_for(tab, true_hold)
  expect caption(tab)[0] == "It sings! 100 points" and sung() == (262.94, 525.87)
  tab.click("Next glass")
  pour_for(tab, 7400ms)
  expect caption(tab) == ["A gentle waver. 72 points", "Fa is 7.1 cents sharp: you let go early."]
  expect sung() == (525.87, 352.04)
}

test "at concert pitch, easing counts just the same" {
  tab = start_tuning(true)
  tab.key_down("space")
  wait(7400ms)
  tab.press("e")
  wait(6s)
  tab.key_up("space")
  expect caption(tab) == ["It sings! 95 points", "Do is 1.3 cents flat."] and sung().1 == 263.79
}

test "eight true pours at concert pitch put La at 440 Hz, in the tune too" {
  tab = start_tuning(true)
  pour_set(tab, List.filled(8, 0))
  tab.click("Hear them play")
  wait(550ms)
  expect tab.texts(css(".score, .story"))
    == ["800 of 800 points", "It didn't. Every glass is dead true."]
  expect tab.is_checked("Concert pitch")
  expect tab.texts(css("#pitch-hint")) == ["Puts La at 440 Hz in your next set."]
  expect ring_keys(tab, [1, 2, 3, 4, 5, 6, 7, 8]) == concert_scale
  expect played_by(tab, "Play this set") == concert_scale
  expect played_by(tab, "Play a perfect set") == concert_scale
  tab.click("Tune a new set")
  expect sung().0 == 264.0
}

test "on both screens the switch is just under the buttons, and fits a small phone" {
  set_time_limit(120s)
  (width, height) = each((320, 568), (568, 320))
  tab = open_tab(each("/", uneven_link))
  tab.resize(width, height)
  (button, label) = (tab.bounding_box(css(".lesser")), tab.bounding_box(css(".pitch label")))
  expect 0.0 <= label.y - (button.y + button.height) <= 16.0 and label.height >= 44.0
  expect tab.bounding_boxes(css(".pitch > *"))
    .all(box => box.x >= 0.0 and box.x + box.width <= F64(width))
  expect not tab.overflows_horizontally(css("html"))
}
