// Listens to the built page in real time.
import assert from "node:assert/strict";
import { shifted } from "./sound.mjs";

// This runs in the page, and puts a `probe` on whatever is connected to the speakers.
export function installProbe() {
  const connect = AudioNode.prototype.connect;
  AudioNode.prototype.connect = function (target) {
    if (target instanceof AudioDestinationNode) {
      window.probe = connect.call(this, new AnalyserNode(this.context, { fftSize: 32768 }));
    }
    return connect.call(this, target);
  };
}

// Waits this long by the audio's own clock, which may lag on a busy machine, and gives the last 0.7
// seconds or so of sound.
export const listen = (tab, seconds) => tab.run(async seconds => {
  async function until(isDone, complaint) {
    for (let tries = 0; !isDone(); tries++) {
      if (tries == 1500) throw new Error(complaint);
      await new Promise(resolve => setTimeout(resolve, 20));
    }
  }

  await until(() => window.probe, "The sound never starts.");
  const end = probe.context.currentTime + seconds;
  await until(() => probe.context.currentTime >= end, "The sound stays suspended.");
  const samples = new Float32Array(probe.fftSize);
  probe.getFloatTimeDomainData(samples);
  return { rate: probe.context.sampleRate, samples: [...samples] };
}, seconds);

export const isSounding = tab => tab.run(() => window.probe?.context.state == "running");

// The amplitude of one frequency, through a Hann window.
function strength({ rate, samples }, hertz) {
  let [real, imaginary] = [0, 0];
  samples.forEach((sample, i) => {
    const weighted = sample * Math.sin(Math.PI * i / samples.length) ** 2;
    real += weighted * Math.cos(2 * Math.PI * hertz * i / rate);
    imaginary += weighted * Math.sin(2 * Math.PI * hertz * i / rate);
  });
  return 4 * Math.hypot(real, imaginary) / samples.length;
}

export const loudest = ({ samples }) => samples.reduce((most, sample) => Math.max(most, Math.abs(sample)), 0);

// The spectrum has to peak within about a cent and a half of `hertz`.
export function expectTone(sound, hertz) {
  const [below, at, above] = [-3, 0, 3].map(cents => strength(sound, shifted(hertz, cents)));
  assert(at > 0.01 && at > below && at > above, `No tone at ${hertz} Hz: ${[below, at, above]}`);
}
