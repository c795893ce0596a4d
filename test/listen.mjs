#!/usr/bin/env node
// Plays the built page in Chromium, and measures the samples that would reach the speakers. Like
// reload.mjs and suspended.mjs, it has the browser's own clocks and audio context. The scripts that
// use recorder.mjs measure more finely.
import assert from "node:assert/strict";
import { setTimeout as sleep } from "node:timers/promises";
import { until, withTab } from "./support/chromium.mjs";
import { keyDown, keyUp } from "./support/hands.mjs";
import { expectTone, installProbe, isSounding, listen, loudest } from "./support/live_sound.mjs";
import { shifted } from "./support/sound.mjs";

await withTab(async tab => {
  await tab.prepare(installProbe);
  await tab.visit();
  await tab.click("Start tuning");

  // In each duet, the two harmonics that throb are just as far apart as the page says they are.
  let reference = 384;
  for (const [ownHarmonic, referenceHarmonic] of [[1, 1], [1, 2], [3, 2]]) {
    await listen(tab, 0.2);
    await keyDown(tab, "Space");
    await sleep(1000);
    await keyUp(tab, "Space");
    const sound = await listen(tab, 1.5);
    const [words] = await tab.texts(".caption");
    const meeting = reference * referenceHarmonic;
    const own = shifted(meeting, Number(words.match(/([\d.]+) cents sharp/)[1])) / ownHarmonic;
    for (const hertz of [reference, meeting, own, own * ownHarmonic]) expectTone(sound, hertz);
    assert(loudest(sound) < 1, "The duet clips.");
    reference = own;
    await tab.click("Next glass");
  }

  await tab.click("Mute");
  assert(loudest(await listen(tab, 1.5)) < 0.001, "Mute leaves some sound.");
  await tab.click("Mute");
  await tab.click("Start over");
  await tab.click("Put them away");
  assert(loudest(await listen(tab, 1.5)) < 0.001, "The glasses sing on after the player has left.");

  // This set's first pour is 6.989 cents flat, and the rest are true, so they all inherit that.
  await tab.visit(`?set=8400-72500${"_8400-70000".repeat(7)}`);
  await tab.click("Play La");
  expectTone(await listen(tab, 0.7), shifted(640, -6.989));

  // A phone suspends a page's sound for a call, and the next press has to bring it back.
  await tab.run(() => probe.context.suspend());
  await tab.click("Can-Can");
  await until(() => isSounding(tab), "The sound stays suspended.");
  for (let i = 0; i < 6; i++) {
    const peak = loudest(await listen(tab, i == 0 ? 1.5 : 0.7));
    assert(0.05 < peak && peak < 1, `The tune peaks at ${peak}.`);
  }
});
