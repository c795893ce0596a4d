// Records a game of true pours. In each duet the throb has to be plain to hear over the water, slow
// down all the way, and be still at the end.
import assert from "node:assert/strict";
import { learnTrueHolds, play } from "./player.mjs";
import { record } from "./recorder.mjs";
import { assertNear } from "./sound.mjs";

// Where the two harmonics meet when the glasses make the pure scale, as multiples of the maker's glass.
const meetings = [1, 2, 4, 20 / 3, 5, 15 / 4, 15 / 2, 9 / 2];

function checkThrob(sound, { name, pressed, released, ended, slip }, meetingHertz, makersHertz) {
  assert.equal(slip, 0, `${name} wasn't poured true.`);

  // Lower glasses throb more slowly, so it takes longer to hear as many throbs.
  const start = released - 2.2 * 384 / makersHertz;
  const { depth, loudest, gaps } = sound.throb(meetingHertz, start, released);
  assert(depth > 0.5, `${name}'s throb has a depth of only ${depth}.`);
  assert(loudest > 0.3 * sound.peak(start, released), `${name}'s throb is lost in the rest of the sound.`);

  // By its phase, the lowest duet has two or three whole throbs here, and the highest one's last can
  // be as short as 0.15 s.
  assert(gaps.length >= 2 && gaps.at(-1) > 0.14, `${name} has no slow throb: ${gaps}`);

  // The water's noise can move a swell by a fraction of a millisecond, which counts in a fast throb.
  const jitter = gap => gap < 0.05 ? 0.001 : 0;
  assert(gaps.slice(1).every((gap, i) => gap > gaps[i] - jitter(gap)), `${name}'s throb doesn't keep slowing: ${gaps}`);

  // No glass comes near this frequency, so it's all water.
  const waterHertz = 1150 * makersHertz / 384;
  assert(sound.throb(waterHertz, pressed + 0.5, pressed + 1.5).loudest > 0.005, `${name}'s water is silent.`);

  const still = sound.throb(meetingHertz, released + 0.5, ended - 0.1);
  assertNear(still.depth, 0, 0.01, `The depth of ${name}'s throb when it's true`);
  assert(still.quietest > 0.02, `${name} cancels its reference when it's true.`);
}

export async function checkThrobs({ isConcert, makersHertz }) {
  let pours;
  const sound = await record(async tab => {
    pours = await play(tab, await learnTrueHolds(tab), { listensBefore: 1, isConcert });
  });

  pours.forEach((pour, turn) => checkThrob(sound, pour, makersHertz * meetings[turn], makersHertz));
}
