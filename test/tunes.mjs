#!/usr/bin/env node
// Records a game, and checks that its glasses sound the same in every tune as they did on the bench.
import assert from "node:assert/strict";
import { learnTrueHolds, play } from "./support/player.mjs";
import { record } from "./support/recorder.mjs";
import { assertNear, centsAbove, shifted } from "./support/sound.mjs";

// Each pour is let go this many seconds late. That leaves every glass 7 to 20 cents off the pure
// scale, which is near enough that rounding would put it back.
const lateness = [1, 0.4, -0.4, 0.5, 1, -0.6, 0.7, -1.2];

// A beat is in seconds. The first tune starts by itself.
const tunes = [
  { title: "Joy to the World", beat: 0.19, beats: 152 },
  { title: "Can-Can", beat: 0.27, beats: 64 },
  { title: "Twinkle, Twinkle", beat: 0.52, beats: 48 },
];

// Gives the notes of a tune that's just starting, from the glasses that light up. A glass that's
// struck while it still rings interferes with itself, so each chord dies away before the next.
async function follow(tab, { title, beat, beats }) {
  const lit = () => tab.texts(".place:has(.singing)");
  const notes = [];
  await tab.wait(0.6);
  for (let count = 0; count < beats;) {
    const start = await tab.time();
    await tab.wait(0.05);
    const names = await lit();
    assert(names.length > 0, `No glass is lit on beat ${count} of ${title}.`);

    // A chord's glasses go dark just before it ends.
    let length = 1;
    await tab.wait(beat - 0.1);
    for (; (await lit()).length > 0; length++) await tab.wait(beat);
    notes.push(...names.map(name => ({ name, title, time: start + length * beat * 0.55, width: length * beat * 0.9 })));
    await tab.letRing(0.8);
    await tab.wait(0.05);
    count += length;
  }
  return notes;
}

let pours;
const [notes, touches, performances] = [[], [], []];
const sound = await record(async tab => {
  const holds = await learnTrueHolds(tab);
  await tab.click("Ears only"); // Drawing the knot only slows the test.
  pours = await play(tab, holds.map((hold, turn) => hold + lateness[turn]), { listensAfter: 1.5 });
  for (const tune of tunes) {
    if (tune != tunes[0]) await tab.click(tune.title);
    notes.push(...await follow(tab, tune));
  }
  for (const { name } of pours) {
    touches.push({ name, time: await tab.time() + 0.4, width: 0.6 });
    await tab.click(`Play ${name}`);
    await tab.wait(1.5);
  }

  // A tune is loudest at its own speed, when its notes overlap.
  for (const { title, beat, beats } of tunes) {
    const start = await tab.time();
    await tab.click(title);
    await tab.wait(beat * beats + 4);
    performances.push({ title, start, end: await tab.time() });
  }
});

// A glass is clearest as the reference of the next, while that's still dry. The last is clear anyway.
const poured = new Map();
let hertz = 384;
for (const [turn, { name, ownHarmonic, referenceHarmonic, slip, ended }] of pours.entries()) {
  const guess = shifted(hertz * referenceHarmonic / ownHarmonic, slip);
  hertz = sound.toneNear(guess, (pours[turn + 1]?.pressed ?? ended) - 0.6, 1).hertz;
  poured.set(name, hertz);
}

// How many cents a note is from the pitch that was poured for it.
const error = ({ name, time, width }) => centsAbove(sound.toneNear(poured.get(name), time, width).hertz, poured.get(name));

for (const touch of touches) assertNear(error(touch), 0, 0.4, `The error of ${touch.name}, played alone,`);

// The room's echo blurs a quick note more.
for (const note of notes) assertNear(error(note), 0, 1, `The error of ${note.name} in ${note.title}`);

for (const { title, start, end } of performances) {
  const peak = sound.peak(start, end);
  assert(0.2 < peak && peak < 1, `${title} peaks at ${peak}.`);
  assert(sound.peak(end - 0.2, end) < 0.001, `Something sounds on after ${title}.`);
}
