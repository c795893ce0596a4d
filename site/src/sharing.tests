import test_tabs { css, open_tab, wait }
import ./cupboard { Cupboard }
import ./helpers {
  KnownCupboard, QuietSpeaker, latest_duet, play_through, uneven_link, uneven_pours,
}
import ./speaker { Speaker }

with test_tabs, Cupboard = KnownCupboard {}, Speaker = QuietSpeaker {}

test "the copied link holds the pours that were made" {
  tab = play_through(uneven_pours)
  tab.click("Copy a link")
  link = tab.copied() else ""
  expect link.starts_with("http") and link.ends_with(uneven_link)
}

test "a friend's set waits to be played, and sounds as it was poured" {
  tab = open_tab(uneven_link)
  wait(2s)
  expect tab.texts(css(".score")) == ["657 of 800 points"] and Speaker.ring.calls.is_empty()
  tab.click("Play this set")
  wait(1s)
  expect Speaker.ring.calls[0].args.hertz.is_near(764.91, 0.01)
  tab.click("Tune your own")
  expect not tab.address().contains("set=")
  expect tab.texts(css(".progress b")) == List.filled(8, "·")
}

test "a set at concert pitch sounds so for a friend, whose own set is still at 384 Hz" {
  link = uneven_link.replace("=a", "=c")
  tab = open_tab(link)
  tab.click("Play Do")
  expect Speaker.ring.calls[0].args.hertz.is_near(262.94, 0.01)
  tab.click("Copy a link")
  expect tab.copied() is some(copied) and copied.ends_with(link)
  tab.click("Tune your own")
  expect latest_duet().reference.hertz == 384.0
}

test "slips that are too small to show aren't named, though they add up to a drift" {
  (water, story) = each(
    (
      69_975,
      "No pour slipped by as much as a tenth of a cent. Re ended up furthest from the pure scale, 0.5 cents sharp.",
    ),
    (70_000, "It didn't. Every glass is dead true."),
  )
  tab = open_tab("/?set=a{List.filled(8, "8400-{water}").join("_")}z")
  expect tab.texts(css(".score, .story")) == ["800 of 800 points", story]
}

test "a link that's cut short says so, and the game can still start" {
  tab = open_tab("/?set=8400-72500_84")
  expect tab.has_text(css("body"), "That link's set of glasses is broken")
  expect tab.is_visible("Start tuning")
}

test "a link that has lost its last digits isn't taken for another set" {
  tab = play_through(uneven_pours)
  tab.click("Copy a link")
  code = (tab.copied() else "").cut('?').1 else ""
  friend = open_tab("/?{code[..code.size - 2]}")
  expect friend.texts(css(".score")).is_empty()
  expect friend.has_text(css("body"), "That link's set of glasses is broken")
}
