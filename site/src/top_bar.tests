import test_tabs { BrowserTab, open_tab, role, wait }
import ./cupboard { Cupboard }
import ./helpers { KnownCupboard, QuietSpeaker, caption, pour_for, start_game, true_hold }
import ./speaker { Speaker }

with test_tabs, Cupboard = KnownCupboard {}, Speaker = QuietSpeaker {}

test "Mute mutes, and Space still pours while that button has the focus" {
  tab = start_game()
  tab.click("Mute")
  pour_for(tab, true_hold)
  expect caption(tab)[0] == "It sings! 100 points"
  expect Speaker.set_muted.calls.map(call => call.args.is_muted) == [false, true]
}

test "starting over asks first once a glass is tuned, and then stops the singing" {
  tab = start_game()
  pour_for(tab, true_hold)
  tab.click("Start over")
  tab.press("escape")
  expect caption(tab)[0] == "It sings! 100 points"
  tab.click("Start over")
  tab.click("Put them away")
  expect Speaker.sing.calls.last()?.args.duet is none
  tab.click("Start tuning")
  expect caption(tab)[0] == "Glass 1 of 8, the burgundy glass"
  tab.click("Start over")
  expect tab.count(role(:dialog)) == 0 and tab.is_visible("Start tuning")
}

test "there's no starting over in the middle of a pour" {
  tab = start_game()
  tab.key_down("space")
  expect tab.is_disabled("Start over")
}

test "Space answers the question about starting over, after it has poured a glass" {
  tab = start_game()
  pour_for(tab, true_hold)
  tab.click("Start over")
  tab.press_in("Put them away", "space")
  expect tab.count(role(:dialog)) == 0 and tab.is_visible("Start tuning")
}

type EarlierPress = with_space | with_enter | too_brief | cut_short

fn press_earlier(tab: BrowserTab, press: EarlierPress) {
  key = if press == :with_enter { "enter" } else { "space" }
  tab.key_down(key)
  wait(if press == :too_brief { 200ms } else { 1s })
  if press == :cut_short {
    tab.hide()
    wait(1s)
    tab.show()
  }

  tab.key_up(key)
  wait(600ms)
}

// Space pours while there's a dry glass, unless a dialog is in front of it.
test "a key does what a click does, on every button and whatever was pressed before" {
  set_time_limit(120s)
  earlier: EarlierPress = each(:with_space, :with_enter, :too_brief, :cut_short)
  label =
    each("Start over", "Ears only", "Tap to pour", "Mute", "Next glass", "Cancel", "Put them away")
  key = each("space", "enter")
  is_in_dialog = label is "Cancel" | "Put them away"
  if earlier == :too_brief and not is_in_dialog and (key == "space" or label == "Next glass") {
    return
  }

  var screens = List<Text>()
  for way in ["click", "key"] {
    tab = open_tab("/", browser: way)
    tab.set_frame_rate(5)
    tab.click("Start tuning")
    pour_for(tab, 1s)
    tab.click("Next glass")
    press_earlier(tab, earlier)
    if is_in_dialog { tab.click("Start over") }
    if way == "click" { tab.click(label) } else { tab.press_in(label, key) }
    screens.push(tab.screen())
  }

  expect screens[1] == screens[0]
}
