// Records a whole game, and measures the sound of all eight duets before, during and after the pour.
import assert from "node:assert/strict";
import { learnTrueHolds, play } from "./player.mjs";
import { record } from "./recorder.mjs";
import { assertNear, centsAbove, shifted, times } from "./sound.mjs";

// Each pour is let go this many seconds late.
const lateness = [1.5, -1, 0.6, -0.5, 2, -0.3, 0.2, -0.8];

// The tones of a glass that's at rest: its note, and the harmonic that throbs if that's another.
function glassNear(sound, hertz, harmonic, time, width) {
  return [...new Set([1, harmonic])].map(multiple => sound.toneNear(hertz * multiple, time, width));
}

// Checks one pour against the pitch that the glass before it really had, and gives this glass's.
function checkDuet(sound, { name, ownHarmonic, referenceHarmonic, pressed, released, ended, slip }, previous) {
  // A dry glass is far from its reference, so that's when the two can be told apart. Taking the
  // reference out of the later sound works only if it then holds perfectly steady.
  const reference = glassNear(sound, previous, referenceHarmonic, pressed - 0.3, 1.2);
  assertNear(centsAbove(reference[0].hertz, previous), 0, 0.01, `${name}'s reference, in cents from the glass before,`);
  const alone = sound.without(...reference);
  const target = previous * referenceHarmonic / ownHarmonic;

  const own = glassNear(alone, shifted(target, slip), ownHarmonic, ended - 1, 1.2);
  assertNear(centsAbove(own[0].hertz, target), slip, 0.06, `${name}'s slip`);
  assertNear(own.at(-1).hertz, own[0].hertz * ownHarmonic, 0.01, `${name}'s harmonic`);
  assertNear(reference.at(-1).hertz, previous * referenceHarmonic, 0.01, `The harmonic of ${name}'s reference`);
  assertNear(alone.without(...own).peak(released + 0.5, ended - 0.1), 0, 0.002, `What sounds besides ${name}'s duet`);

  // This follows the pitch back from where it came to rest.
  let later = own[0].hertz;
  for (const time of times(pressed + 0.5, released - 0.1, 0.25).reverse()) {
    const { hertz } = alone.toneNear(later, time, 0.2);
    assert(hertz > later, `${name} doesn't fall after ${time - pressed} s of pouring.`);
    later = hertz;
  }

  // Only sound from before the release counts here, carried forward at the rate that it's falling.
  const [earlier, latest] = [0.3, 0.1].map(before => alone.toneNear(own[0].hertz, released - before, 0.2).hertz);
  const heard = centsAbove(latest + (latest - earlier) / 2, target);
  assertNear(heard, slip, 0.25, `The slip that's heard on letting go of ${name}`);

  // A throb that faded to nothing would mean that a true pair could come to rest in silence.
  const meeting = previous * referenceHarmonic;
  const { depth, gaps } = sound.throb(meeting, released + 0.2, ended - 0.1);
  assert(0.5 < depth && depth < 0.8 && gaps.length > 0, `${name}'s throb has a depth of ${depth}.`);
  for (const gap of gaps) assertNear(1 / gap, Math.abs(own.at(-1).hertz - meeting), 0.02, `${name}'s throbs a second`);

  assert(sound.peak(pressed - 2, ended) < 1, `${name}'s duet clips.`);
  return own[0].hertz;
}

export async function checkDuets({ isConcert, makersHertz }) {
  let pours;
  const sound = await record(async tab => {
    const holds = await learnTrueHolds(tab);
    pours = await play(tab, holds.map((hold, turn) => hold + lateness[turn]), { isConcert });
  });

  let previous = makersHertz;
  for (const pour of pours) previous = checkDuet(sound, pour, previous);
}
