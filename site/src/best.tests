// When a score counts as the best.
import test_tabs { css, open_tab, wait }
import ./cupboard { Cupboard }
import ./helpers {
  KnownCupboard, QuietSpeaker, play_through, pour_set, reload, start_game, true_hold, uneven_pours,
}
import ./speaker { Speaker }

with test_tabs, Cupboard = KnownCupboard {}, Speaker = QuietSpeaker {}

const worthless_pours = List.filled(8, -7400)

test "a set counts as the best though the page is reloaded before it's heard" {
  tab = start_game()
  pour_set(tab, [0] + worthless_pours[1..])
  reload(tab)
  expect play_through(worthless_pours).texts(css(".score, .best"))
    == ["0 of 800 points", "Your best is 100."]
}

test "a set counts as the best though it's put away before it's heard" {
  tab = start_game()
  pour_set(tab, [1000, 0, 0, 0, 0, 0, 0, 0])
  for label in ["Start over", "Put them away", "Start tuning"] { tab.click(label) }
  pour_set(tab, worthless_pours)
  tab.click("Hear them play")
  expect tab.texts(css(".score, .best")) == ["0 of 800 points", "Your best is 773."]
}

test "the best score is kept, and neither a worse set nor a friend's replaces it" {
  set_time_limit(120s)
  first = play_through(List.filled(8, 4000))
  expect first.texts(css(".score, .best")) == ["0 of 800 points"]
  second = play_through(uneven_pours)
  expect second.texts(css(".best")) == ["That's your best yet."]
  friend = open_tab("/?set={List.filled(8, "8400-70000").join("_")}")
  expect friend.texts(css(".score, .best")) == ["800 of 800 points"]
  expect play_through(List.filled(8, 4000)).texts(css(".best")) == ["Your best is 657."]
}

test "a set of no points isn't called a best" {
  expect play_through(worthless_pours).texts(css(".score, .best")) == ["0 of 800 points"]
}

test "a score is safe the moment that the eighth pour ends, however it ends" {
  tab = start_game()
  pour_set(tab, worthless_pours[1..])
  tab.click("Next glass")
  tab.set_frame_rate(60)
  way = each("key", "mouse", "leaving", "reload")
  tab.hover("Hold to pour")
  if way == "mouse" { tab.pointer_down() } else { tab.key_down("space") }
  wait(true_hold)
  match way {
    "key" => tab.key_up("space")
    "mouse" => tab.pointer_up()
    "leaving" => tab.hide()
    else => reload(tab)
  }

  expect play_through(worthless_pours).texts(css(".best")) == ["Your best is 100."]
}

test "seven glasses aren't a score" {
  pour_set(start_game(), List.filled(7, 0))
  expect play_through(worthless_pours).texts(css(".score, .best")) == ["0 of 800 points"]
}

test "a set is called the best just when it has points, and none before it had more" {
  (earlier, later) = (each(0..3), each(0..3))
  pour_set(start_game(), List.filled(earlier, 0) + worthless_pours[earlier..])
  shown = play_through(List.filled(later, 0) + worthless_pours[later..]).texts(css(".best"))
  expect shown.has("That's your best yet.") == (later > 0 and later >= earlier)
  expect shown.has("Your best is {earlier * 100}.") == (earlier > later)
}
