// Plays whole games in a recording tab.
import assert from "node:assert/strict";
import { keyDown, keyUp } from "./hands.mjs";

// The order of tuning. At a true interval, these harmonics of the glass and its reference meet.
export const turns = [
  { name: "Do", ownHarmonic: 1, referenceHarmonic: 1 },
  { name: "High Do", ownHarmonic: 1, referenceHarmonic: 2 },
  { name: "Fa", ownHarmonic: 3, referenceHarmonic: 2 },
  { name: "La", ownHarmonic: 4, referenceHarmonic: 5 },
  { name: "Mi", ownHarmonic: 4, referenceHarmonic: 3 },
  { name: "Ti", ownHarmonic: 2, referenceHarmonic: 3 },
  { name: "Sol", ownHarmonic: 5, referenceHarmonic: 4 },
  { name: "Re", ownHarmonic: 4, referenceHarmonic: 3 },
];

export const housePitch = { isConcert: false, makersHertz: 384 };
export const concertPitch = { isConcert: true, makersHertz: 264 };

// How far the caption says that the pour is out, in cents. It's cut to tenths, so this is the
// middle of that tenth.
async function shownSlip(tab) {
  const [caption] = await tab.texts(".caption p");
  if (caption.endsWith("dead true.")) return 0;
  const [, cents, side] = caption.match(/([\d.]+) cents (sharp|flat)/) ?? assert.fail(caption);
  return (Number(cents) + 0.05) * (side == "sharp" ? 1 : -1);
}

// Pours each glass for its time, and goes on to the closing tune. Gives when each thing happened.
export async function play(tab, holds, { listensBefore = 2, listensAfter = 3, isConcert = false } = {}) {
  await tab.visit();
  if (isConcert) await tab.run(() => document.querySelector("[role=switch]").click());
  await tab.click("Start tuning");
  const pours = [];
  for (const [turn, hold] of holds.entries()) {
    await tab.wait(listensBefore);
    const pressed = await tab.time();
    await keyDown(tab, "Space");
    await tab.wait(hold);
    await keyUp(tab, "Space");
    await tab.wait(listensAfter);
    pours.push({ ...turns[turn], pressed, released: pressed + hold, ended: await tab.time(), slip: await shownSlip(tab) });
    await tab.click(turn < 7 ? "Next glass" : "Hear them play");
  }
  return pours;
}

// How long a hold brings each glass true. A game's link has that, and every game gets the same glasses.
export async function learnTrueHolds(tab) {
  await play(tab, turns.map(() => 0.5), { listensBefore: 0, listensAfter: 0.6 });
  await tab.run(() => { window.link = new Promise(resolve => navigator.clipboard.writeText = async text => resolve(text)); });
  await tab.click("Copy a link");
  const code = new URL(await tab.run(() => link)).searchParams.get("set");
  return code.slice(1, -1).split("_").map(pour => parseInt(pour) / 1000);
}

// Opens the bench at a dry glass that comes true after 8.4 seconds. `waters` are the glasses before it.
export async function openKnownBench(tab, { isTapToPour = false, waters = [] } = {}) {
  const pours = [...waters, 0].map(water => ({ true_after: 8400, water }));
  const sum = pours.reduce((total, pour) => total + pour.true_after + pour.water, 0);
  const place = JSON.stringify({ pours, sum, was_left: false, is_on_last_screen: false });
  await tab.visit();
  await tab.run(text => { localStorage.clear(); sessionStorage.setItem("place", text); }, place);
  await tab.reload();
  if (isTapToPour) await tab.click("Tap to pour");
  await tab.wait(1);
}
