#!/usr/bin/env node
// Piles every notice that the built page has onto its bench, in windows of many sizes.
import assert from "node:assert/strict";
import { click, keyDown, keyUp, scrollTo } from "./support/hands.mjs";
import { boxesOf, outOfReach, overlap, resize } from "./support/layout.mjs";
import { openKnownBench, refuseToSave } from "./support/player.mjs";
import { record } from "./support/recorder.mjs";

const sizes = [[320, 568], [375, 667], [390, 844], [480, 568], [641, 568], [740, 360], [844, 390], [768, 1024], [1280, 568], [1280, 800]];
const notices = ".toast, [role=alert]";
const buttons = "header button, .controls button";

// A broken link's warning, as many copied links as will show, and a choice that couldn't be saved.
async function raiseNotices(tab) {
  await openKnownBench(tab, { waters: Array(7).fill(70_000) });
  await keyDown(tab, "Space");
  await tab.wait(0.5);
  await keyUp(tab, "Space");
  await tab.wait(0.6);
  await tab.click("Hear them play");
  await tab.goTo("?set=a84");
  await tab.run(() => { navigator.clipboard.writeText = async () => {}; });
  await refuseToSave(tab);
  for (const label of [...Array(4).fill("Copy a link"), "Tune a new set", "Tap to pour", "Ears only"]) {
    await tab.click(label);
    await tab.wait(0.1);
  }
}

// The notices are dismissed one by one, and all of this has to hold at each step.
async function whatGoesWrong(tab) {
  await raiseNotices(tab);
  const before = await boxesOf(tab, buttons);
  for (let left = 5; left > 0; left--) {
    assert.equal((await boxesOf(tab, notices)).length, left);
    const [covered] = await outOfReach(tab, buttons);
    if (covered) return `"${covered}" is covered`;
    const [hidden] = await outOfReach(tab, `${notices}, :is(${notices}) button`);
    if (hidden) return `"${hidden}" can't be read`;

    // The list of toasts scrolls, and cuts off any that don't fit in it.
    const areas = await boxesOf(tab, ".toasts, [role=alert]");
    if (areas.some(area => before.some(button => overlap(area, button)))) return "a notice is on a button";

    await click(tab, await scrollTo(tab, `:is(${notices}) button`));
    await tab.wait(0.6);
    if (JSON.stringify(await boxesOf(tab, buttons)) != JSON.stringify(before)) return "the buttons move";
  }
  assert.deepEqual(await boxesOf(tab, notices), []);
}

await record(async tab => {
  const faults = [];
  for (const [width, height] of sizes) {
    await resize(tab, width, height);
    const fault = await whatGoesWrong(tab);
    if (fault) faults.push(`At ${width} by ${height}, ${fault}.`);
  }
  assert.deepEqual(faults, []);
});
