import test_tabs { role }
import ./cupboard { Cupboard }
import ./player { KnownCupboard, QuietSpeaker, caption, pour_for, start_game, true_hold }
import ./speaker { Speaker }

with test_tabs, Cupboard = KnownCupboard {}, Speaker = QuietSpeaker {}

test "Mute mutes, and Space still pours while that button has the focus" {
  tab = start_game()
  tab.click("Mute")
  pour_for(tab, true_hold)
  expect caption(tab)[0] == "It sings! 100 points"
  expect Speaker.set_muted.calls.map(call => call.args.is_muted) == [false, true]
}

test "starting over asks first once a glass is tuned, and then stops the singing" {
  tab = start_game()
  pour_for(tab, true_hold)
  tab.click("Start over")
  tab.press("escape")
  expect caption(tab)[0] == "It sings! 100 points"
  tab.click("Start over")
  tab.click("Put them away")
  expect Speaker.sing.calls.last()?.args.duet is none
  tab.click("Start tuning")
  expect caption(tab)[0] == "Glass 1 of 8, the burgundy glass"
  tab.click("Start over")
  expect tab.count(role(:dialog)) == 0 and tab.is_visible("Start tuning")
}

test "there's no starting over in the middle of a pour" {
  tab = start_game()
  tab.key_down("space")
  expect tab.is_disabled("Start over")
}

test "Space answers the question about starting over, after it has poured a glass" {
  tab = start_game()
  pour_for(tab, true_hold)
  tab.click("Start over")
  tab.press_in("Put them away", "space")
  expect tab.count(role(:dialog)) == 0 and tab.is_visible("Start tuning")
}
