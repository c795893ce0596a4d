import test_tabs { BrowserTab, css, wait }
import ./cupboard { Cupboard }
import ./helpers {
  KnownCupboard, QuietSpeaker, caption, open_first_screen, pour_for, start_game, true_hold,
}
import ./speaker { Speaker }

with test_tabs, Cupboard = KnownCupboard {}, Speaker = QuietSpeaker {}

fn strand_shown(tab: BrowserTab, place: Int) -> Text? {
  tab.attribute(css(".knot polygon:nth-of-type({place})"), "points")
}

test "the knot is one still line when the pour is true, and turns when it isn't" {
  (hold, is_true) = each((true_hold, true), (true_hold + 500ms, false), (2s, false))
  tab = start_game()
  pour_for(tab, hold)
  before = strand_shown(tab, 1)
  wait(400ms)
  expect (strand_shown(tab, 1) == before) == is_true
  expect (strand_shown(tab, 1) == strand_shown(tab, 6)) == is_true
}

test "a slow throb turns the knot at its own rate, and a fast one at the top speed" {
  expect shown_rate(0.5).is_near(0.5, 0.01) and shown_rate(-0.5).is_near(-0.5, 0.01)
  expect shown_rate(60.0).is_near(4.0, 0.01)
}

test "with reduced motion, a dry glass's knot is a blur that stands still" {
  set_time_limit(120s)
  tab = open_first_screen()
  tab.set_reduced_motion(true)
  tab.click("Start tuning")
  strands = List.filled_by(6, i => strand_shown(tab, i + 1))
  expect tab.count(css(".knot polygon")) == 6 and Set.of(strands).size == 6
  wait(1s)
  expect List.filled_by(6, i => strand_shown(tab, i + 1)) == strands
  pour_for(tab, true_hold)
  expect caption(tab)[0] == "It sings! 100 points"
}
