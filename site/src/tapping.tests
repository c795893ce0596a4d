// Pouring with Tap to pour on. test/tapping.mjs has the clicks that come with no pointer or key.
import test_tabs { BrowserTab, becomes_true, css, open_tab, wait }
import ./cupboard { Cupboard }
import ./helpers {
  Hand, KnownCupboard, QuietSpeaker, caption, lift, open_first_screen, pour_for, put_down, reload,
  start_game, true_hold,
}
import ./speaker { Speaker }

with test_tabs, Cupboard = KnownCupboard {}, Speaker = QuietSpeaker {}

fn start_tapping() -> BrowserTab {
  tab = open_tab("/", browser: "tapping")
  tab.set_frame_rate(2)
  tab.click("Tap to pour")
  tab.click("Start tuning")
  wait(1s)
  tab
}

fn press_for(tab: BrowserTab, hand: Hand, time: Duration) {
  put_down(tab, hand, css(".pour"))
  wait(time)
  lift(tab, hand)
}

test "any press starts a pour and any other stops it, each once and as it goes down" {
  set_time_limit(120s)
  (first, second) = (Hand.all[each(0..4)], Hand.all[each(0..4)])
  tab = start_tapping()
  press_for(tab, first, 1s)
  expect tab.is_focused("Stop pouring")
  wait(8400ms)
  press_for(tab, second, 2s)
  wait(1s)
  expect caption(tab)[0] == "A gentle waver. 73 points"
  tab.click("Next glass")
  expect tab.is_focused("Start pouring")
}

type Milliseconds = Int where 0 <= it <= 22_000

fn expect_same_glass(time: Duration) {
  holding = start_game()
  holding.set_frame_rate(1)
  pour_for(holding, time)
  tapping = start_tapping()
  tapping.press("space")
  wait(time)
  tapping.press("space")
  expect holding.stored(:session, "place") is some(kept)
    and tapping.stored(:session, "place") == kept
  expect tapping.texts(css(".progress")) == holding.texts(css(".progress"))
}

test "tapping and holding give the same glass for the same time" (time: Milliseconds) {
  set_time_limit(120s)
  expect_same_glass(Duration.from_ms(time))
}

test "tapping and holding agree on when the jug tips, and when the glass is full" {
  expect_same_glass(each(400ms, 401ms, 20_399ms, 20_400ms))
}

test "two taps before the jug has tipped spill nothing" {
  tab = start_tapping()
  tab.tap("Start pouring")
  wait(300ms)
  tab.tap("Stop pouring")
  expect tab.count(css(".own .water")) == 0 and tab.is_focused("Start pouring")
  tab.tap("Start pouring")
  wait(true_hold)
  tab.tap("Stop pouring")
  expect caption(tab)[0] == "It sings! 100 points"
}

test "a double click on Next glass doesn't start the next pour" {
  tab = start_tapping()
  tab.press("space")
  wait(1s)
  tab.press("space")
  wait(1s)
  tab.double_click("Next glass")
  wait(2s)
  expect tab.count(css(".own .water")) == 0 and tab.is_visible("Start pouring")
}

test "the switch is off at first, is remembered, and can't change during a pour" {
  tab = start_game()
  expect tab.attribute("Tap to pour", "aria-pressed") == "false"
  tab.click("Tap to pour")
  reload(tab)
  expect tab.attribute("Tap to pour", "aria-pressed") == "true"
  tab.press_in("Tap to pour", "space")
  expect tab.is_disabled("Tap to pour")
  tab.store(:local, "tap-to-pour", "false")
  wait(true_hold)
  expect tab.is_focused("Stop pouring")
  tab.press("enter")
  expect caption(tab)[0] == "It sings! 100 points" and tab.is_enabled("Tap to pour")
}

test "a held pour ends as one, though another tab turns the switch on" {
  tab = start_game()
  tab.key_down("space")
  wait(2s)
  tab.store(:local, "tap-to-pour", "true")
  wait(5400ms)
  expect tab.is_visible("Hold to pour")
  tab.key_up("space")
  expect caption(tab)[0] == "A gentle waver. 73 points"
  wait(600ms)
  tab.click("Next glass")
  expect tab.is_visible("Start pouring")
}

test "leaving or reloading spends a pour that a tap started" {
  tab = start_tapping()
  tab.click("Start pouring")
  wait(7400ms)
  if each(true, false) { reload(tab) } else { tab.hide() }
  wait(5s)
  tab.show()
  expect caption(tab)[1] == "Do is 6.8 cents sharp: the pour ended when you left the page."
}

test "a result says that you stopped" {
  (time, expected) = each(
    (7400ms, "Do is 6.8 cents sharp: you stopped early."),
    (9400ms, "Do is 6.9 cents flat: you stopped late."),
  )
  tab = start_tapping()
  tab.click("Start pouring")
  wait(time)
  tab.press("enter")
  expect caption(tab)[1] == expected
}

fn expect_to_be_told(tab: BrowserTab, words: Str) {
  expect becomes_true(30s, () => tab.has_text(css("section"), words))
  shown = tab.screen().lower_ascii()
  expect not ["hold", "held", "let go"].any(word => shown.contains(word))
}

test "no instruction speaks of holding or letting go" {
  tab = open_first_screen()
  tab.click("Tap to pour")
  expect_to_be_told(tab, "Stop when it's still.")
  tab.click("Show me how")
  expect_to_be_told(tab, "Keep pouring, and listen")
  expect_to_be_told(tab, "Still. Stop!")
  tab.click("Start tuning")
  expect_to_be_told(tab, "Keep pouring until")
  tab.press("space")
  expect_to_be_told(tab, "Stop when the throbbing")
  tab.press("space")
  expect_to_be_told(tab, "Press once to start")
  tab.press("space")
  expect_to_be_told(tab, "You can stop now.")
}
