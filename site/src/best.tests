// When a score counts as the best.
import test_tabs { css }
import ./cupboard { Cupboard }
import ./player { KnownCupboard, QuietSpeaker, play_through, pour_set, reload, start_game }
import ./speaker { Speaker }

with test_tabs, Cupboard = KnownCupboard {}, Speaker = QuietSpeaker {}

const worthless_pours = List.filled(8, -7400)

test "a set counts as the best though the page is reloaded before it's heard" {
  tab = start_game()
  pour_set(tab, [0] + worthless_pours[1..])
  reload(tab)
  expect play_through(worthless_pours).texts(css(".score, .best"))
    == ["0 of 800 points", "Your best is 100."]
}

test "a set of no points isn't called a best" {
  expect play_through(worthless_pours).texts(css(".score, .best")) == ["0 of 800 points"]
}
