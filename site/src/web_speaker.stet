// The real speaker, which keeps the browser's audio running.
import browser
import ./speaker { Duet, Speaker }
import ./synth { Singers }

data Studio { context: AudioContext, master: GainNode, hall: AudioNode, trickle: GainNode }

var studio: Studio? = none
var singers: Singers? = none
var volume = 1.0

// A browser allows sound only after a press, so the studio is made for the first sound. It's none
// in a browser that has no Web Audio.
fn open_studio() -> Studio? {
  if @studio is none and window.supports("AudioContext") {
    context = AudioContext()
    master = GainNode(context, gain: @volume)
    master.connect(context.destination)
    @studio = Studio { context, master, hall: synth.hall(master), trickle: synth.trickle(master) }
  }

  wake()
  @studio
}

fn wake() {
  if @studio?.context is some(context) and context.state != :running { resume(context) }
}

// A phone suspends a page's sound for a call, and may refuse to resume it until the next press. A
// finger counts as one only when it lifts.
task wake_on_return {
  loop {
    await Window.wait_for(["visibilitychange", "keydown", "mousedown", "touchend"])
    wake()
  }
}

action resume(context: AudioContext) {
  restart if running

  await context.resume() catch _ {}
}

fn stop_singing() {
  if @singers.take() is some(old_singers) { old_singers.stop() }
}

fn sing_duet(duet: Duet) {
  output = open_studio()?.master else return
  if @singers is some(current) and current.can_sing(duet) {
    current.follow(duet)
  } else {
    stop_singing()
    @singers = Singers(output, duet)
  }
}

fn set_flow(flow: F64) {
  trickle = @studio?.trickle else return
  synth.ease(trickle, trickle.gain, 0.12 * flow, 0.1)
}

fn set_volume(level: F64) {
  @volume = level
  master = @studio?.master else return
  synth.ease(master, master.gain, level, 0.1)
}

pub data WebSpeaker {}

pub WebSpeaker is Speaker {
  fn sing(self, duet: Duet?) {
    if duet is some(both) { sing_duet(both) } else { stop_singing() }
    set_flow(duet?.flow else 0.0)
  }

  fn ring(self, hertz: F64, seconds: F64, loudness: F64) {
    hall = open_studio()?.hall else return
    synth.ring(hall, hertz, seconds, loudness)
  }

  fn set_muted(self, is_muted: Bool) {
    set_volume(if is_muted { 0.0 } else { 1.0 })
  }
}
