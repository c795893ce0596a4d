// Playing the glasses, by hand or in a tune.
import ./game
import ./glass_set
import ./scale { Note }
import ./settings
import ./speaker
import ./tunes { Tune }

// `this_set` is the one on show, which may be a friend's. The perfect set is only there to compare
// with, and plays only when it's asked for.
pub type Players = this_set | perfect_set

pub var tune = Tune.joy
pub var playing: Players? = none

// The glasses on the shelf are always the ones that are heard.
pub live set = if game.screen != :finale {
  glass_set.flawless(settings.standard)
} else if @playing == :perfect_set {
  glass_set.flawless(game.shown_set.standard)
} else {
  game.shown_set
}

pub fn play(players: Players) { @playing = players }

pub fn stop() { @playing = none }

pub fn choose(chosen: Tune) {
  @tune = chosen
  @playing = @playing else :this_set
}

task perform {
  run while @playing is not none
  restart on @tune, @playing

  await sleep(600ms)
  for chord in @tune.chords() {
    length = Duration.from_ms(@tune.beat * chord.beats)
    for part, note in chord.notes {
      ring(note, length, if part == 0 { 1.0 } else { 0.5 })
    }

    await sleep(length)
  }

  stop()
}

task stop_on_other_screens {
  restart on game.screen

  if game.screen != :finale { stop() }
}

pub fn touch(note: Note) { ring(note, 700ms, 1.0) }

// This runs for as long as the glass is lit, which ends early so that a repeated note shows.
pub action ring(note: Note, length: Duration, loudness: F64) {
  restart if running for note

  speaker.ring_glass(@set, note, length, loudness)
  await sleep(length - 80ms)
}

// The keys 1 to 8 play the scale.
pub fn key_down(event: KeyEvent) {
  if event.repeat or event.ctrl or event.meta or event.alt { return }
  degree = event.key.to_int() else return
  if Note.all.get(degree - 1) is some(note) { touch(note) }
}
