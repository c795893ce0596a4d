// Records all that the built page sends to the speakers. The page's clock moves only when a test
// waits, and Chromium renders the sound in step with it, so a busy machine changes nothing.
import { withTab } from "./chromium.mjs";
import { Sound } from "./sound.mjs";

const sampleRate = 48_000;
const longestSeconds = 480;

// This runs in the page, as do the next two. A test can know the glasses if they're always the same.
function fixRandomNumbers() {
  let state = 1;
  Math.random = () => (state = state * 48_271 % 2_147_483_647) / 2_147_483_647;
  crypto.getRandomValues = array => {
    const bytes = new Uint8Array(array.buffer, array.byteOffset, array.byteLength);
    bytes.set(bytes.map(() => Math.random() * 256));
    return array;
  };
}

// The page gets an audio context that renders only as far as it's told to. Times are in seconds.
function installTape(sampleRate, longestSeconds) {
  const context = new OfflineAudioContext(1, longestSeconds * sampleRate, sampleRate);
  Object.defineProperty(context, "state", { value: "running", writable: true });
  window.AudioContext = function () { return context; };

  let rendered;
  const roll = () => rendered ? context.resume() : rendered = context.startRendering();
  let position = 0;
  window.tape = {
    position: () => position,
    async runFor(seconds) {
      position += seconds;
      if (position <= context.currentTime + 0.001) return;
      const paused = context.suspend(position);
      roll();
      await paused;
    },
    async finish() {
      roll();
      this.samples = (await rendered).getChannelData(0);
    },
  };
}

// Replaces the page's timers and frames, and the time that its events carry, in milliseconds.
function installClock() {
  const frameTime = 16;
  const timers = new Map();
  let [now, lastId] = [0, 0];
  const schedule = (time, callback) => (timers.set(++lastId, { time, callback }), lastId);

  performance.now = () => now;
  Object.defineProperty(Event.prototype, "timeStamp", { get: () => now });
  window.setTimeout = (callback, delay = 0) => schedule(now + delay, callback);
  window.requestAnimationFrame = callback => schedule(now - now % frameTime + frameTime, () => callback(now));
  window.clearTimeout = window.cancelAnimationFrame = id => timers.delete(id);

  const moveTo = async time => {
    await scheduler.postTask(() => {}, { priority: "user-visible" });
    await tape.runFor((time - now) / 1000);
    now = time;
  };
  window.letTimePass = async duration => {
    const end = now + duration;
    for (;;) {
      await moveTo(now);
      const [due] = [...timers].filter(([, { time }]) => time <= end).sort(([, a], [, b]) => a.time - b.time);
      if (!due) return moveTo(end);
      await moveTo(due[1].time);
      if (timers.delete(due[0])) due[1].callback();
    }
  };
}

// Calls `steps` with a tab, and gives the sound of its last visit. The tab also has `time` and
// `wait`, and `letRing`, during which the sound goes on and the page stands still.
export function record(steps) {
  return withTab(async tab => {
    await tab.prepare(fixRandomNumbers);
    await tab.prepare(installTape, sampleRate, longestSeconds);
    await tab.prepare(installClock);
    tab.wait = seconds => tab.run(duration => letTimePass(duration), Math.round(seconds * 1000));
    tab.letRing = seconds => tab.run(seconds => tape.runFor(seconds), seconds);
    tab.time = () => tab.run(() => tape.position());
    await steps(tab);

    const seconds = Math.ceil(await tab.time());
    await tab.run(() => tape.finish());
    const pieces = [];
    for (let start = 0; start < seconds * sampleRate; start += sampleRate) {
      const encode = (start, end) => new Uint8Array(tape.samples.slice(start, end).buffer).toBase64();
      pieces.push(Buffer.from(await tab.run(encode, start, start + sampleRate), "base64"));
    }
    return new Sound(new Float32Array(new Uint8Array(Buffer.concat(pieces)).buffer), sampleRate);
  });
}
