import test_tabs { wait }
import ./cupboard { Cupboard }
import ./helpers { KnownCupboard, QuietSpeaker, latest_duet, pour_for, start_game, true_hold }

with test_tabs, Cupboard = KnownCupboard {}, Speaker = QuietSpeaker {}

test "the pitch that's sounded falls all through a pour, and the reference holds steady" {
  tab = start_game()
  pour_for(tab, true_hold)
  duets = Speaker.sing.calls.filter_map(call => call.args.duet)
  flowing = duets.filter(duet => duet.flow > 0.0)
  expect flowing.size > 30
  for i in 1..flowing.size { expect flowing[i].own.hertz <= flowing[i - 1].own.hertz }
  expect duets.all(duet => duet.reference.hertz == 384.0)

  // The dry glass is 149.545 cents sharp.
  expect duets[0].own.hertz.is_near(418.645, 0.001)
  expect latest_duet().own.hertz == 384.0 and latest_duet().flow == 0.0
}

test "the reference that's sounded is the glass as it was poured" {
  tab = start_game()
  pour_for(tab, 9400ms)
  tab.click("Next glass")
  pour_for(tab, true_hold)

  // Do is 6.989 cents flat, and High Do is a true octave above that.
  duet = latest_duet()
  expect duet.reference.hertz.is_near(382.453, 0.001) and duet.reference.harmonic == 2
  expect duet.own.hertz.is_near(764.906, 0.001) and duet.own.harmonic == 1
}

test "the page is silent while it's out of sight" {
  tab = start_game()
  tab.hide()
  wait(1s)
  tab.show()
  expect Speaker.set_muted.calls.map(call => call.args.is_muted) == [false, true, false]
}
