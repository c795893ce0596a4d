#!/usr/bin/env node
// Holds the built page's jug, while other hands do other things.
import assert from "node:assert/strict";
import { click, middleOf, mouse, tap } from "./support/hands.mjs";
import { openKnownBench } from "./support/player.mjs";
import { record } from "./support/recorder.mjs";

const caption = tab => tab.texts(".caption > *");

async function aFingerLeavesTheMousesPour(tab) {
  await openKnownBench(tab);
  const point = await middleOf(tab, ".pour");
  await mouse(tab, "mousePressed", point);
  await tab.wait(5);
  await tap(tab, point);
  await tab.wait(4.4);
  assert.deepEqual(await tab.texts(".caption h2"), ["Listen…"]);
  await mouse(tab, "mouseReleased", point);
  await tab.wait(1);
  assert.deepEqual(await caption(tab), ["A gentle waver. 73 points", "Do is 6.9 cents flat: you let go late."]);
}

async function aFingerStopsATappedPour(tab) {
  await openKnownBench(tab, { isTapToPour: true });
  const point = await middleOf(tab, ".pour");
  await click(tab, point);
  await tab.wait(7.4);
  await tap(tab, point);
  await tab.wait(1);
  assert.deepEqual(await caption(tab), ["A gentle waver. 73 points", "Do is 6.8 cents sharp: you stopped early."]);
}

await record(async tab => {
  await aFingerStopsATappedPour(tab);
  await aFingerLeavesTheMousesPour(tab);
});
