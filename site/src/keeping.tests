import test_tabs { BrowserTab, css, open_blank_tab, open_tab, role, wait }
import ./cupboard { Cupboard }
import ./helpers {
  KnownCupboard, QuietSpeaker, broken_link, caption, play_through, pour_for, pour_set, reload, rung,
  start_game, sung, true_hold, visit,
}
import ./speaker { Speaker }

with test_tabs, Cupboard = KnownCupboard {}, Speaker = QuietSpeaker {}

const late_do = [1000, 0, 0, 0, 0, 0, 0, 0]
const friends_link = "/?set=a{List.filled(8, "8400-69975").join("_")}z"

fn points(tab: BrowserTab) -> List<Text> {
  tab.texts(css(".progress b")).filter(shown => shown != "·")
}

fn with_three_glasses() -> BrowserTab {
  tab = start_game()
  pour_set(tab, late_do[..3])
  tab
}

fn expect_no_change_on_reload(tab: BrowserTab) {
  before = (tab.screen(), Speaker.sing.calls.last()?.args.duet)
  reload(tab)
  expect (tab.screen(), Speaker.sing.calls.last()?.args.duet) == before
}

test "a reload between any two steps of a game changes nothing that's seen or heard" {
  set_time_limit(120s)
  tab = start_game()
  for turn in 0..8 {
    expect_no_change_on_reload(tab)
    tab.key_down("space")
    wait(6s + 600ms * turn)
    if turn % 3 == 1 { reload(tab) }
    tab.key_up("space")
    wait(600ms)
    expect_no_change_on_reload(tab)
    tab.click(if turn < 7 { "Next glass" } else { "Hear them play" })
  }

  expect Cupboard.pick.calls.size == 8
}

test "a reload during a pour ends it there, and the glass takes no more" {
  tab = start_game()
  tab.key_down("space")
  wait(7400ms)
  reload(tab)
  wait(2s)
  tab.key_up("space")
  expect caption(tab) == [
    "A gentle waver. 73 points",
    "Do is 6.8 cents sharp: the pour ended when you left the page.",
  ]
  expect tab.texts(css("section button")) == ["Next glass", "Ease E"] and tab.is_disabled("Ease")
}

test "a page that's lost in the middle of a pour, with no warning, loses no water" {
  lost = start_game()
  pour_set(lost, late_do[..7])
  lost.click("Next glass")
  lost.set_frame_rate(60)
  lost.key_down("space")
  wait(true_hold)
  tab = open_blank_tab(browser: "restored")
  tab.store(:session, key, lost.stored(:session, key))
  tab.visit("/")
  expect caption(tab)[1] == "Re is dead true: the pour ended when you left the page."
  expect tab.stored(:local, "best-score") == "773"
}

test "a reload before the jug has tipped leaves the pour still to come" {
  tab = start_game()
  tab.key_down("space")
  wait(300ms)
  reload(tab)
  tab.key_up("space")
  expect tab.count(css(".own .water")) == 0
  pour_for(tab, true_hold)
  expect caption(tab) == ["It sings! 100 points", "Do is dead true."]
}

test "the dry glass that was waiting comes back, and no other is picked" {
  tab = start_game()
  pour_for(tab, 9400ms)
  tab.click("Next glass")
  reload(tab)
  expect points(tab) == ["73"] and tab.count(css(".own .water")) == 0
  expect sung().0 == 382.45
  pour_for(tab, true_hold)
  expect points(tab) == ["73", "100"] and Cupboard.pick.calls.size == 2
}

test "the last screen comes back as the player's own, and waits to be played" {
  tab = play_through(late_do)
  rows = tab.texts(css("tbody tr"))
  wait(2s)
  reload(tab)
  so_far = Speaker.ring.calls.size
  wait(5s)
  expect Speaker.ring.calls.size == so_far
  expect rows.size == 8 and tab.texts(css("tbody tr")) == rows
  expect tab.texts(css(".score, .best, .primary"))
    == ["773 of 800 points", "That's your best yet.", "Tune a new set"]
  tab.click("Play this set")
  wait(6s)
  expect rung(skipped: so_far).has(382.45)
}

test "Start over on the last screen asks first, and drops the set only on a yes" {
  tab = play_through(late_do)
  tab.click("Start over")
  tab.click("Cancel")
  reload(tab)
  expect tab.texts(css(".score")) == ["773 of 800 points"]
  tab.click("Start over")
  tab.click("Put them away")
  reload(tab)
  expect tab.is_visible("Show me how")
}

test "Tune a new set drops the old one" {
  tab = play_through(late_do)
  tab.click("Tune a new set")
  reload(tab)
  expect caption(tab)[0] == "Glass 1 of 8, the burgundy glass" and points(tab).is_empty()
}

test "opening a friend's link leaves the kept set alone, and a new tab starts afresh" {
  tab = with_three_glasses()
  visit(tab, friends_link)
  reload(tab)
  expect tab.texts(css(".score, .best, .primary")) == ["800 of 800 points", "Back to your set"]
  expect tab.stored(:local, "best-score") is none
  visit(tab, "/")
  expect points(tab) == ["73", "100", "100"]
  expect open_tab("/").is_visible("Show me how")
}

test "Back to your set shows the same glasses and the same dry one, and so does a reload" {
  tab = with_three_glasses()
  tab.click("Next glass")
  before = (tab.screen(), tab.stored(:session, key))
  visit(tab, friends_link)
  expect not tab.is_visible("Tune your own")
  tab.click("Back to your set")
  wait(1s)
  expect (tab.screen(), tab.stored(:session, key)) == before
  expect points(tab) == ["73", "100", "100"] and tab.texts(css("h1 em")) == ["La"]
  expect_no_change_on_reload(tab)
  expect Cupboard.pick.calls.size == 4
  expect open_tab(friends_link).texts(css(".primary")) == ["Tune your own"]
}

test "Back to your set shows a result that was showing, and why its pour ended" {
  tab = start_game()
  tab.key_down("space")
  wait(7400ms)
  visit(tab, friends_link)
  tab.key_up("space")
  tab.click("Back to your set")
  expect caption(tab)[1] == "Do is 6.8 cents sharp: the pour ended when you left the page."
}

test "Back to your set shows a finished set from the top, in silence, even after a double click" {
  set_time_limit(120s)
  tab = play_through(late_do)
  visit(tab, friends_link)
  tab.click("Play this set")
  wait(1s)
  so_far = Speaker.ring.calls.size
  tab.double_click("Back to your set")
  wait(3s)
  expect so_far > 0 and Speaker.ring.calls.size == so_far
  expect tab.texts(css(".score, .primary")) == ["773 of 800 points", "Tune a new set"]
  expect tab.bounding_box(css("header")).y == 0.0 and tab.stored(:local, "best-score") == "773"
}

test "a friend's link offers Tune your own if what was kept is damaged" {
  tab = open_blank_tab()
  tab.store(:session, key, "\{}")
  tab.visit(friends_link)
  expect tab.texts(css(".primary")) == ["Tune your own"]
}

test "a broken link says so, and shows the kept set" {
  tab = play_through(late_do)
  visit(tab, broken_link)
  expect tab.has_text(css("body"), "That link's set of glasses is broken")
  expect tab.texts(css(".score")) == ["773 of 800 points"] and not tab.address().contains("set=")
}

test "Start over on a friend's set asks only if the player has glasses to lose" {
  fresh = open_tab(friends_link)
  fresh.click("Start over")
  expect fresh.count(role(:dialog)) == 0 and fresh.is_visible("Show me how")
  tab = with_three_glasses()
  visit(tab, friends_link)
  tab.click("Start over")
  tab.click("Put them away")
  reload(tab)
  expect tab.is_visible("Show me how")
}

test "a damaged set opens at the first screen" {
  tab = open_blank_tab()
  tab.store(:session, key, each("", "null", "\{}", `{"pours":[{"true_after":8400,"wat`))
  tab.visit("/")
  expect tab.is_visible("Show me how") and tab.count(role(:alert)) == 0
}

test "the game plays on when nothing more can be kept, and an older set doesn't come back" {
  tab = start_game()
  tab.set_storage_full(true)
  pour_set(tab, late_do[..2])
  expect points(tab) == ["73", "100"]
  reload(tab)
  expect tab.is_visible("Show me how")
}
