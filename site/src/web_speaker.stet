// The real speaker, which keeps the browser's audio running.
import browser
import ./speaker { Duet, Speaker, Status }
import ./synth { Singers }

// Sound that hasn't begun by then is being held back.
const starting_time = 500ms

data Studio {
  context: AudioContext,
  master: GainNode,
  hall: AudioNode,
  trickle: GainNode,
  opened_at: MonotonicTime,
}

var studio: Studio? = none
var singers: Singers? = none
var volume = 1.0

// A browser allows sound only after a press, so the studio is made for the first sound. It's none
// in a browser that has no Web Audio.
fn open_studio() -> Studio? {
  if @studio is none and window.supports("AudioContext") {
    context = AudioContext()
    master = GainNode(context, gain: @volume)
    master.connect(context.destination)
    @studio = Studio {
      context,
      master,
      hall: synth.hall(master),
      trickle: synth.trickle(master),
      opened_at: Clock.monotonic(),
    }
  }

  wake()
  @studio
}

// A browser that has no Web Audio has nothing to wait for.
fn studio_status() -> Status {
  if @studio is none { _ = open_studio() }
  Studio { context, opened_at, .. } = @studio else return :running
  if context.state == :running { return :running }
  is_new = context.current_time == 0.0 and Clock.monotonic() - opened_at < starting_time
  if is_new { :starting } else { :stopped }
}

fn wake() {
  if @studio?.context is some(context) and context.state != :running { resume(context) }
}

// A phone suspends a page's sound for a call, and may refuse to resume it until the next press. A
// finger counts as one only when it lifts, and a screen reader may send only a click.
task wake_on_return {
  loop {
    await Window.wait_for(["visibilitychange", "keydown", "mousedown", "touchend", "click"])
    wake()
  }
}

action resume(context: AudioContext) {
  restart if running

  await context.resume() catch _ {}
}

// Suspended sound would save up every note, and play them all at once when it came back. So a note
// waits here instead, and is dropped if it's over by then.
action ring_note(hertz: F64, seconds: F64, loudness: F64) {
  overlap if running

  Studio { context, hall, .. } = open_studio() else return
  var seconds_left = seconds

  // A new studio can be slow to start, and its first note is worth hearing late.
  if context.state != :running and context.current_time > 0.0 {
    asked_at = Clock.monotonic()
    await context.resume() catch _ { return }
    seconds_left -= F64((Clock.monotonic() - asked_at).ms()) / 1000.0
  }

  if seconds_left > 0.0 { synth.ring(hall, hertz, seconds_left, loudness) }
}

fn stop_singing() {
  if @singers.take() is some(old_singers) { old_singers.stop() }
}

fn sing_duet(duet: Duet) {
  output = open_studio()?.master else return
  if @singers is some(current) and current.can_sing(duet) {
    current.follow(duet)
  } else {
    stop_singing()
    @singers = Singers(output, duet)
  }
}

fn set_flow(flow: F64) {
  trickle = @studio?.trickle else return
  synth.glide(trickle, trickle.gain, 0.12 * flow, 0.1)
}

fn set_volume(level: F64) {
  @volume = level
  master = @studio?.master else return
  synth.glide(master, master.gain, level, 0.1)
}

pub data WebSpeaker {}

pub WebSpeaker is Speaker {
  fn sing(self, duet: Duet?) {
    if duet is some(both) { sing_duet(both) } else { stop_singing() }
    set_flow(duet?.flow else 0.0)
  }

  fn ring(self, hertz: F64, seconds: F64, loudness: F64) { ring_note(hertz, seconds, loudness) }

  fn set_muted(self, is_muted: Bool) {
    set_volume(if is_muted { 0.0 } else { 1.0 })
  }

  fn status(self) -> Status { studio_status() }
}
