// What the scripts know of the game, and how they play it. Whatever waits needs a recording tab.
import assert from "node:assert/strict";
import { keyDown, keyUp } from "./hands.mjs";

// The order of tuning. At a true interval, these harmonics of the glass and its reference meet.
export const turns = [
  { name: "Do", ownHarmonic: 1, referenceHarmonic: 1 },
  { name: "High Do", ownHarmonic: 1, referenceHarmonic: 2 },
  { name: "Fa", ownHarmonic: 3, referenceHarmonic: 2 },
  { name: "La", ownHarmonic: 4, referenceHarmonic: 5 },
  { name: "Mi", ownHarmonic: 4, referenceHarmonic: 3 },
  { name: "Ti", ownHarmonic: 2, referenceHarmonic: 3 },
  { name: "Sol", ownHarmonic: 5, referenceHarmonic: 4 },
  { name: "Re", ownHarmonic: 4, referenceHarmonic: 3 },
];

export const housePitch = { isConcert: false, makersHertz: 384 };
export const concertPitch = { isConcert: true, makersHertz: 264 };

// A link to a set of eight true pours.
export const trueSet = `?set=a${Array(8).fill("8400-70000").join("_")}z`;

// The heading under the glasses, and the line under that.
export const caption = tab => tab.texts(".caption > *");

// How far the caption says that the pour is out, in cents. It's cut to tenths, so this is the
// middle of that tenth.
async function shownSlip(tab) {
  const [, measure] = await caption(tab);
  if (measure.endsWith("dead true.")) return 0;
  const [, cents, side] = measure.match(/([\d.]+) cents (sharp|flat)/) ?? assert.fail(measure);
  return (Number(cents) + 0.05) * (side == "sharp" ? 1 : -1);
}

// Pours each glass for its time, and goes on to the closing tune. Gives when each thing happened.
export async function play(tab, holds, { listensBefore = 2, listensAfter = 3, isConcert = false } = {}) {
  await tab.visit();
  if (isConcert) await tab.run(() => document.querySelector("[role=switch]").click());
  await tab.click("Start tuning");
  const pours = [];
  for (const [turn, hold] of holds.entries()) {
    await tab.wait(listensBefore);
    const pressed = await tab.time();
    await keyDown(tab, "Space");
    await tab.wait(hold);
    await keyUp(tab, "Space");
    await tab.wait(listensAfter);
    pours.push({ ...turns[turn], pressed, released: pressed + hold, ended: await tab.time(), slip: await shownSlip(tab) });
    await tab.click(turn < 7 ? "Next glass" : "Hear them play");
  }
  return pours;
}

// How long a hold brings each glass true. A game's link has that, and every game gets the same glasses.
export async function learnTrueHolds(tab) {
  await play(tab, turns.map(() => 0.5), { listensBefore: 0, listensAfter: 0.6 });
  await tab.run(() => { window.link = new Promise(resolve => navigator.clipboard.writeText = async text => resolve(text)); });
  await tab.click("Copy a link");
  const code = new URL(await tab.run(() => link)).searchParams.get("set");
  return code.slice(1, -1).split("_").map(pour => parseInt(pour) / 1000);
}

// Has the tab keep a set whose dry glass comes true after 8.4 seconds. `waters` are the glasses before it.
export function keepKnownSet(tab, waters) {
  const pours = [...waters, 0].map(water => ({ true_after: 8400, water }));
  const sum = pours.reduce((total, pour) => total + pour.true_after + pour.water, 0);
  const place = JSON.stringify({ pours, sum, was_left: false, is_on_last_screen: false });
  return tab.run(text => sessionStorage.setItem("place", text), place);
}

// Opens the bench at such a set, with nothing else kept.
export async function openKnownBench(tab, { isTapToPour = false, waters = [] } = {}) {
  await tab.visit();
  await tab.run(() => localStorage.clear());
  await keepKnownSet(tab, waters);
  await tab.reload();
  if (isTapToPour) await tab.click("Tap to pour");
  await tab.wait(1);
}

// These two last until the next page loads.
export const refuseToCopy = tab => tab.run(() => {
  navigator.clipboard.writeText = () => Promise.reject(new DOMException("", "NotAllowedError"));
});

export const refuseToSave = tab => tab.run(() => {
  Storage.prototype.setItem = () => { throw new DOMException("", "QuotaExceededError"); };
});
