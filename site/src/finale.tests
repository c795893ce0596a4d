import test_tabs { css, open_tab, wait }
import ./cupboard { Cupboard }
import ./helpers {
  KnownCupboard, QuietSpeaker, caption, play_through, pour_for, rung, start_game, uneven_link,
  uneven_pours,
}
import ./scale { Note }
import ./speaker { Speaker }
import ./tunes { Tune }

with test_tabs, Cupboard = KnownCupboard {}, Speaker = QuietSpeaker {}

// Joy to the World opens with the whole scale, from the top.
const uneven_scale = [764.91, 711.03, 639.55, 569.86, 511.64, 474.02, 427.39, 382.45]
const pure_scale = [768.0, 720.0, 640.0, 576.0, 512.0, 480.0, 432.0, 384.0]

test "the closing tune starts by itself, and plays only the pitches that were poured" {
  tab = play_through(uneven_pours)
  expect tab.texts(css("h1, .score")) == ["Fit for a candlelit salon", "657 of 800 points"]
  expect Speaker.sing.calls.last()?.args.duet is none
  wait(40s)
  expect rung(melody_only: true)[..8] == uneven_scale
  expect rung().all(hertz => uneven_scale.has(hertz))
  expect tab.is_visible("Play this set") and tab.count(css(".singing")) == 0
}

test "the perfect set plays only when it's asked for, and then the player's glasses come back" {
  tab = play_through(uneven_pours)
  tab.click("Play a perfect set")
  wait(6s)
  expect rung(melody_only: true)[..8] == pure_scale
  expect tab.is_visible("For comparison, this is another set, in perfect tune.")
  tab.click("Stop")
  so_far = rung().size
  wait(5s)
  tab.click("Play Mi")
  expect rung(skipped: so_far) == [474.02]
}

test "choosing another tune plays it from its start, in place of the first" {
  tab = play_through(uneven_pours)
  wait(2s)
  so_far = rung().size
  tab.click("Twinkle, Twinkle")
  wait(3s)
  expect rung(skipped: so_far, melody_only: true) == [382.45, 382.45, 569.86, 569.86, 639.55]
  expect tab.texts(css(".place:has(.singing)")) == ["Fa", "La"]
}

test "a new set stops the tune, and starts from nothing" {
  tab = play_through(uneven_pours)
  wait(2s)
  tab.click("Tune a new set")
  so_far = rung().size
  wait(5s)
  tab.press("1")
  expect rung().size == so_far
  expect caption(tab)[0] == "Glass 1 of 8, the burgundy glass"
  expect tab.texts(css(".progress b")) == List.filled(8, "·")
}

test "the glasses on the first screen play by click and by key" {
  tab = open_tab("/")
  tab.click("Play Sol")
  for key in ["1", "8", "0", "9", "x", "ctrl+2"] { tab.press(key) }
  expect rung() == [576.0, 384.0, 768.0]
  expect tab.texts(css(".place:has(.singing)")) == ["Do", "Sol", "High Do"]
}

test "a glass on the shelf holds the water that it had on the bench" {
  bench = start_game()
  pour_for(bench, 9400ms)
  water = bench.attribute(css(".own .water"), "d")
  expect open_tab(uneven_link).attribute(css(".place.note-do .water"), "d") == water
}

// The scripts in test/ go by the lit glasses when they measure the real sound.
test "each tune is played whole and in time, and lights the glasses that it sounds" {
  tune = each(Tune.joy, Tune.can_can, Tune.twinkle)
  tab = open_tab(uneven_link)
  tab.click(tune.title)
  wait(650ms)
  for chord in tune.chords() {
    milliseconds = tune.beat * chord.beats
    calls = Speaker.ring.calls[Speaker.ring.calls.size - chord.notes.size..]
    expect calls.map(call => call.args.hertz.round_to(2))
      == chord.notes.map(note => uneven_scale[7 - Int(note)])
    expect calls.all(call => call.args.seconds == F64(milliseconds) / 1000.0)
    expect tab.texts(css(".place:has(.singing)"))
      == Note.all.filter(note => chord.notes.has(note)).map(note => "{note.label}")
    wait(Duration.from_ms(milliseconds))
  }

  expect rung().size == tune.chords().sum(chord => chord.notes.size)
  expect tab.is_visible("Play this set")
}
