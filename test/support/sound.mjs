// Measures a recording. Times are in seconds from its start, and a width is how long to listen.
import assert from "node:assert/strict";

const tau = 2 * Math.PI;

export const shifted = (hertz, cents) => hertz * 2 ** (cents / 1200);
export const centsAbove = (hertz, base) => 1200 * Math.log2(hertz / base);

export function assertNear(actual, expected, tolerance, what) {
  assert(Math.abs(actual - expected) <= tolerance, `${what} is ${actual}, and should be ${expected} ± ${tolerance}.`);
}

// The times from `start` to `end`, `step` apart.
export const times = (start, end, step) =>
  Array.from({ length: Math.floor((end - start) / step) + 1 }, (_, i) => start + i * step);

export class Sound {
  // `removed` lists steady tones, which every measurement takes out first.
  constructor(samples, rate, removed = []) {
    Object.assign(this, { samples, rate, removed });
  }

  without(...tones) {
    return new Sound(this.samples, this.rate, [...this.removed, ...tones]);
  }

  #between(start, end) {
    const first = Math.round(start * this.rate);
    const values = Float64Array.from(this.samples.subarray(first, Math.round(end * this.rate)));
    assert(first >= 0 && end * this.rate <= this.samples.length && values.length > 0, "That wasn't recorded.");
    for (const { hertz, level, phase } of this.removed) {
      for (let i = 0; i < values.length; i++) values[i] -= level * Math.cos(tau * hertz * (first + i) / this.rate + phase);
    }
    return { first, values };
  }

  peak(start, end) {
    return this.#between(start, end).values.reduce((most, value) => Math.max(most, Math.abs(value)), 0);
  }

  // The level and phase of one frequency around `time`. It's deaf to tones over 3 / width away.
  toneAt(hertz, time, width) {
    const { first, values } = this.#between(time - width / 2, time + width / 2);
    let [real, imaginary, total] = [0, 0, 0];
    for (let i = 0; i < values.length; i++) {
      const weight = Math.sin(Math.PI * i / values.length) ** 4;
      const angle = tau * hertz * (first + i) / this.rate;
      real += weight * values[i] * Math.cos(angle);
      imaginary -= weight * values[i] * Math.sin(angle);
      total += weight;
    }
    return { hertz, level: 2 * Math.hypot(real, imaginary) / total, phase: Math.atan2(imaginary, real) };
  }

  // Finds the tone that's near a guess, from how fast its phase runs ahead of the guess's.
  toneNear(guess, time, width) {
    let hertz = guess;
    for (const gap of [width / 8, width / 4]) {
      const [early, late] = [-gap / 2, gap / 2].map(offset => this.toneAt(hertz, time + offset, width - gap));
      const turns = (late.phase - early.phase) / tau;
      hertz += (turns - Math.round(turns)) / gap;
    }
    const tone = this.toneAt(hertz, time, width);
    assert(tone.level > 0.02, `There's no tone near ${guess} Hz at ${time} s.`);
    return tone;
  }

  // How the sound near `hertz` swells and fades. `depth` is 0 if it's steady and 1 if it fades to
  // nothing, and `gaps` are the times from each swell to the next.
  throb(hertz, start, end) {
    const step = 0.002;
    const levels = times(start, end, step).map(time => this.toneAt(hertz, time, 0.016).level);
    const [quietest, loudest] = [Math.min(...levels), Math.max(...levels)];
    const middle = (quietest + loudest) / 2;

    // A swell counts only after a real fade, so that the noise of the water adds none.
    const swells = [];
    let hasFaded = false;
    levels.forEach((level, i) => {
      hasFaded ||= level < (quietest + middle) / 2;
      if (!hasFaded || level < middle) return;
      swells.push(step * (i - (level - middle) / (level - levels[i - 1])));
      hasFaded = false;
    });
    const gaps = swells.slice(1).map((time, i) => time - swells[i]);
    return { quietest, loudest, depth: (loudest - quietest) / (loudest + quietest), gaps };
  }
}
