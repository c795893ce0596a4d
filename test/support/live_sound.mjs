// Listens to the built page in real time.
import assert from "node:assert/strict";

// This runs in the page, and taps whatever is connected to the speakers.
export function installTap() {
  const connect = AudioNode.prototype.connect;
  AudioNode.prototype.connect = function (target) {
    if (target instanceof AudioDestinationNode) {
      window.tap = connect.call(this, new AnalyserNode(this.context, { fftSize: 32768 }));
    }
    return connect.call(this, target);
  };
}

// This runs in the page too. It waits on the audio's own clock, which may lag on a busy machine.
export async function record(delay) {
  while (!window.tap) await new Promise(resolve => setTimeout(resolve, 20));
  const end = tap.context.currentTime + delay;
  while (tap.context.currentTime < end) await new Promise(resolve => setTimeout(resolve, 20));
  const samples = new Float32Array(tap.fftSize);
  tap.getFloatTimeDomainData(samples);
  return { rate: tap.context.sampleRate, samples: [...samples] };
}

// The amplitude of one frequency, through a Hann window.
function strength({ rate, samples }, hertz) {
  let [real, imaginary] = [0, 0];
  samples.forEach((sample, i) => {
    const weighted = sample * Math.sin(Math.PI * i / samples.length) ** 2;
    real += weighted * Math.cos(2 * Math.PI * hertz * i / rate);
    imaginary += weighted * Math.sin(2 * Math.PI * hertz * i / rate);
  });
  return 4 * Math.hypot(real, imaginary) / samples.length;
}

export const loudest = ({ samples }) => samples.reduce((most, sample) => Math.max(most, Math.abs(sample)), 0);
export const shifted = (hertz, cents) => hertz * 2 ** (cents / 1200);

// The spectrum has to peak within about a cent and a half of `hertz`.
export function expectTone(sound, hertz) {
  const [below, at, above] = [-3, 0, 3].map(cents => strength(sound, shifted(hertz, cents)));
  assert(at > 0.01 && at > below && at > above, `No tone at ${hertz} Hz: ${[below, at, above]}`);
}
