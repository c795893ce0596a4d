#!/usr/bin/env node
// Plays the built page in a browser that has no Web Audio.
import assert from "node:assert/strict";
import { keyDown, keyUp } from "./support/hands.mjs";
import { openKnownBench } from "./support/player.mjs";
import { record } from "./support/recorder.mjs";

// This runs in the page, and notes each error that's thrown or logged.
function noteFaults() {
  window.faults = [];
  addEventListener("error", event => faults.push(event.message));
  addEventListener("unhandledrejection", event => faults.push(`${event.reason}`));
  console.error = (...parts) => faults.push(parts.join(" "));
}

async function expectToPourAtOnce(tab) {
  for (let step = 0; step < 10; step++) {
    await tab.wait(0.1);
    assert.deepEqual(await tab.texts(".controls button:enabled"), ["Hold to pourSpace"]);
  }
  assert.deepEqual(await tab.run(() => faults), []);
}

await record(async tab => {
  await tab.prepare(() => { delete window.AudioContext; });
  await tab.prepare(noteFaults);
  await tab.visit();
  await tab.click("Start tuning");
  await expectToPourAtOnce(tab);
  await tab.reload();
  await expectToPourAtOnce(tab);

  await openKnownBench(tab);
  await keyDown(tab, "Space");
  await tab.wait(8.4);
  await keyUp(tab, "Space");
  await tab.wait(1);
  assert.deepEqual(await tab.texts(".caption h2"), ["It sings! 100 points"]);
  await tab.click("Next glass");
  await expectToPourAtOnce(tab);
});
