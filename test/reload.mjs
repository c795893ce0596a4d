#!/usr/bin/env node
// Reloads the built page in real time, with the browser's own storage, history and rule on sound.
import assert from "node:assert/strict";
import { setTimeout as sleep } from "node:timers/promises";
import { until, withTab } from "./support/chromium.mjs";
import { keyDown, keyUp, strike } from "./support/hands.mjs";
import { expectTone, installProbe, listen } from "./support/live_sound.mjs";
import { keepKnownSet, trueSet } from "./support/player.mjs";
import { shifted } from "./support/sound.mjs";

async function untilShown(tab, selector, words) {
  await until(async () => (await tab.texts(selector)).join().includes(words), `The page doesn't show "${words}".`);
}

async function startPouring(tab) {
  await untilShown(tab, ".pour", "Hold to pour");
  await keyDown(tab, "Space");
  await until(async () => (await tab.texts(".own .water")).length > 0, "No water runs.");
}

// This has to come first, while the browser hasn't seen a press.
async function bothGlassesSingFirst(tab) {
  await tab.visit();

  // Do was poured for 9.4 seconds, and High Do is dry.
  await keepKnownSet(tab, [72_500]);
  await tab.reload();
  await sleep(500);
  assert.deepEqual(await tab.texts("section button:enabled"), ["Hear the glasses"]);
  await keyDown(tab, "Space");
  const sound = await listen(tab, 1.5);
  await keyUp(tab, "Space");

  // The dry thistle is 159.444 cents sharp.
  for (const hertz of [382.45, shifted(764.906, 159.444)]) expectTone(sound, hertz);
  assert.deepEqual(await tab.texts(".own .water"), []);
}

// Space is still down afterward, and repeats. The simulated browser would send that as a new press.
async function aReloadEndsThePour(tab) {
  await startPouring(tab);
  await tab.reload();
  await untilShown(tab, ".caption", "the pour ended when you left the page.");
  await keyDown(tab, "Space", { autoRepeat: true });
  await keyUp(tab, "Space");
  assert.deepEqual(await tab.texts("section button:enabled"), ["Next glass"]);
}

// Back revives the first page, which last saw Fa dry.
async function backGivesNoSecondPour(tab) {
  await tab.click("Next glass");
  await untilShown(tab, "h1", "Tune Fa");
  await tab.goTo(trueSet);
  await untilShown(tab, ".score", "800");
  await tab.goTo();
  await untilShown(tab, "h1", "Tune Fa");
  await strike(tab, "q");
  await startPouring(tab);
  await keyUp(tab, "Space");
  await untilShown(tab, ".caption", "you let go early");
  const [result] = await tab.texts(".caption");
  await tab.run(() => { setTimeout(() => history.go(-2)); });
  await until(() => tab.run(() => window.isOldPage).catch(() => false), "Back doesn't revive the first page.");
  await untilShown(tab, ".caption", result);
}

await withTab(async tab => {
  tab.runsAsPress = false;
  await tab.prepare(installProbe);
  await bothGlassesSingFirst(tab);
  await aReloadEndsThePour(tab);
  await backGivesNoSecondPour(tab);
});
