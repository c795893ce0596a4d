// The sounds themselves, built from Web Audio's oscillators and a little noise.
import browser
import math
import random
import ./speaker { Duet, Voice }

// A sine wave that starts silent.
type Tone { oscillator: OscillatorNode, volume: GainNode }

fn Tone.new(output: AudioNode, hertz: F64) -> Tone {
  oscillator = OscillatorNode(output.context, frequency: hertz)
  volume = GainNode(output.context, gain: 0)
  oscillator.connect(volume).connect(output)
  oscillator.start()
  Tone { oscillator, volume }
}

// Moves a setting smoothly, since a jump would click. It's most of the way there after `seconds`.
pub fn glide(node: AudioNode, setting: AudioParam, value: F64, seconds: F64) {
  setting.set_target_at_time(value, node.context.current_time, seconds / 3.0)
}

fn Tone.swell_to(self, level: F64, seconds: F64) { glide(@volume, @volume.gain, level, seconds) }

fn Tone.slide_to(self, hertz: F64) { glide(@oscillator, @oscillator.frequency, hertz, 0.03) }

fn Tone.fade_out(self) {
  @swell_to(0.0, 0.15)
  @oscillator.stop(@oscillator.context.current_time + 0.5)
}

// A singing glass has its note, and the harmonic that throbs. It has no others, since they'd throb
// at other rates and go still at the wrong intervals.
type Singer { note: Tone, overtone: Tone, harmonic: Int }

fn Singer.new(output: AudioNode, voice: Voice, strength: F64) -> Singer {
  meeting_hertz = voice.hertz * F64(voice.harmonic)
  note = Tone(output, voice.hertz)
  overtone = Tone(output, meeting_hertz)

  // A first harmonic is the note itself. Higher ones are softer, since the ear favors them.
  if voice.harmonic > 1 { note.swell_to(0.09, 0.5) }
  overtone.swell_to(strength * 4.0 / meeting_hertz.sqrt(), 0.5)
  Singer { note, overtone, harmonic: voice.harmonic }
}

fn Singer.follow(self, voice: Voice) {
  @note.slide_to(voice.hertz)
  @overtone.slide_to(voice.hertz * F64(@harmonic))
}

fn Singer.stop(self) {
  @note.fade_out()
  @overtone.fade_out()
}

// Nothing here makes the throb. It comes of the two overtones going in and out of step.
pub type Singers { reference: Singer, own: Singer }

// One is softer, or a true unison could come to rest out of step and cancel itself.
pub fn Singers.new(output: AudioNode, duet: Duet) -> Singers {
  Singers { reference: Singer(output, duet.reference, 0.65), own: Singer(output, duet.own, 1.0) }
}

pub fn Singers.can_sing(self, duet: Duet) -> Bool {
  @reference.harmonic == duet.reference.harmonic and @own.harmonic == duet.own.harmonic
}

pub fn Singers.follow(self, duet: Duet) {
  @reference.follow(duet.reference)
  @own.follow(duet.own)
}

pub fn Singers.stop(self) {
  @reference.stop()
  @own.stop()
}

// The strength of each harmonic in a note of a tune. The upper ones make a sour chord throb.
const timbre = [0.15, 0.035, 0.016, 0.008, 0.004]

// A note swells as the finger takes hold, and rings on after it lifts.
pub fn ring(output: AudioNode, hertz: F64, seconds: F64, loudness: F64) {
  lifts_at = output.context.current_time + seconds
  for i, strength in timbre {
    tone = Tone(output, hertz * F64(i + 1))
    tone.swell_to(strength * loudness, 0.09)
    tone.volume.gain.set_target_at_time(0, lifts_at, 0.16)
    tone.oscillator.stop(lifts_at + 1.5)
  }
}

// What's played into this gets a room's echo, and is kept from clipping when many glasses ring.
// A pour doesn't use it, since an echo of the pitch that has just gone by would blur the throb.
pub fn hall(output: AudioNode) -> AudioNode {
  context = output.context
  limiter = DynamicsCompressorNode(context, threshold: -8, knee: 6, ratio: 20)
  limiter.connect(GainNode(context, gain: 0.8)).connect(output)
  input = GainNode(context)
  input.connect(limiter)
  echo = ConvolverNode(context, buffer: dying_noise(context))
  input.connect(echo).connect(GainNode(context, gain: 0.5)).connect(limiter)
  input
}

fn dying_noise(context: BaseAudioContext) -> AudioBuffer {
  count = sample_count(context, 2.4)
  var rng = random.new(2)
  samples = List.filled_by(count, i => (rng.float() - 0.5) * (-7.0 * F64(i) / F64(count)).exp())
  buffer_of(context, samples)
}

// The sound of running water, which is silent until its gain is raised.
pub fn trickle(output: AudioNode) -> GainNode {
  context = output.context
  source = AudioBufferSourceNode(context, buffer: bubbles(context), loop_value: true)
  volume = GainNode(context, gain: 0)
  source.connect(volume).connect(output)
  source.start()
  volume
}

// Water is heard as a crowd of bubbles, each a short ping that rises as it dies.
fn bubbles(context: BaseAudioContext) -> AudioBuffer {
  rate = context.sample_rate
  var samples = List.filled(sample_count(context, 3.0), 0.0)
  var rng = random.new(1)
  for _ in 0..600 {
    (start, hertz, level) = (rng.below(samples.size), 700.0 + 2600.0 * rng.float(), rng.float())
    for i in 0..sample_count(context, 0.03) {
      time = F64(i) / rate
      ping = (math.tau * hertz * time * (1.0 + 9.0 * time)).sin() * (-200.0 * time).exp()
      samples[(start + i) % samples.size] += level * level * ping
    }
  }

  buffer_of(context, samples)
}

fn sample_count(context: BaseAudioContext, seconds: F64) -> Int {
  (context.sample_rate * seconds).to_int_clamped()
}

fn buffer_of(context: BaseAudioContext, samples: [F64]) -> AudioBuffer {
  buffer = context.create_buffer(1, samples.size, context.sample_rate)
  buffer.copy_to_channel(Float32Array(samples.map(sample => F32(sample))), 0)
  buffer
}
