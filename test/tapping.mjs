#!/usr/bin/env node
// Presses the built page with Tap to pour on, in ways that a page test can't.
import assert from "node:assert/strict";
import { bareClick, click, finger, keyDown, keyUp, madeUpPointer, middleOf, sendEvents, strike } from "./support/hands.mjs";
import { caption, openKnownBench } from "./support/player.mjs";
import { record } from "./support/recorder.mjs";

const openBench = (tab, { isTapToPour = true } = {}) => openKnownBench(tab, { isTapToPour });

// This is the pour button, or Next glass in its place.
const button = "section button";

// A touch that lasts this long on the page's clock. The browser tells a tap from a long press by the
// timestamps, so it always takes this for a tap, however busy the machine is.
async function tapFor(tab, point, seconds, start = Date.now() / 1000) {
  await finger(tab, "touchStart", point, { timestamp: start });
  await tab.wait(seconds);
  await finger(tab, "touchEnd", point, { timestamp: start + 0.05 });
}

const presses = {
  "a bare click": tab => sendEvents(tab, button, bareClick),
  "a counted click": tab => sendEvents(tab, button, bareClick, { clickCount: 1 }),
  "a made-up pointer": tab => sendEvents(tab, button, madeUpPointer),
  "the mouse": async tab => click(tab, await middleOf(tab, button)),
  "a finger": async tab => tapFor(tab, await middleOf(tab, button), 0),
  "Enter": tab => strike(tab, "Enter"),
};

// A second pours 15,375 parts, which take Do from 149.545 cents sharp to 124.334.
async function eachPressCountsOnce(tab, first, second) {
  await openBench(tab);
  await presses[first](tab);
  await tab.wait(1);
  await presses[second](tab);
  await tab.wait(1);
  const [, measure] = await caption(tab);
  assert.match(measure, /^Do is 124\.3 cents sharp/, `After ${first} and ${second}: ${measure}`);
  await presses["a bare click"](tab);
  await tab.wait(0.1);
  assert.deepEqual(await tab.texts(".caption h2"), ["Glass 2 of 8, the thistle"]);
}

async function spaceStopsWhatAClickStarted(tab) {
  await openBench(tab);
  await presses["a bare click"](tab);
  await tab.wait(9.4);
  await keyDown(tab, "Space");
  await tab.wait(2);
  await keyUp(tab, "Space");
  await tab.wait(1);
  assert.deepEqual(await caption(tab), ["A gentle waver. 73 points", "Do is 6.9 cents flat: you stopped late."]);
}

async function aBareClickNeedsTheSwitch(tab) {
  await openBench(tab, { isTapToPour: false });
  await presses["a bare click"](tab);
  await tab.wait(2);
  assert.deepEqual(await tab.texts(".caption h2, .own .water"), ["Glass 1 of 8, the burgundy glass"]);
}

// A phone can be set to take a slow touch for a tap on whatever is there at the end. Chromium sends
// Next glass all of that tap but its click, which this adds.
async function aSlowTapOnlyStops(tab) {
  await openBench(tab);
  await strike(tab, "Enter");
  await tab.wait(1);
  await tapFor(tab, await middleOf(tab, button), 0.7);
  await presses["a counted click"](tab);
  await tab.wait(1);
  assert.deepEqual(await tab.texts(".caption h2"), ["Ouch. 0 points"]);
}

async function aDoubleTapOnNextGlassPoursNothing(tab, byTouch) {
  await eachPressCountsOnce(tab, "Enter", "Enter");
  for (const _ of [1, 2]) {
    await strike(tab, "Enter");
    await tab.wait(1);
  }
  const [point, start] = [await middleOf(tab, button), Date.now() / 1000];
  for (const clickCount of [1, 2]) {
    await (byTouch ? tapFor(tab, point, 0.05, start + clickCount * 0.2) : click(tab, point, { clickCount }));
    await tab.wait(0.15);
  }
  await tab.wait(2);
  assert.deepEqual(await tab.texts("[aria-current=step] span, .own .water"), ["Fa"], `byTouch is ${byTouch}.`);
}

await record(async tab => {
  await spaceStopsWhatAClickStarted(tab);
  await aBareClickNeedsTheSwitch(tab);
  await aSlowTapOnlyStops(tab);
  for (const byTouch of [false, true]) await aDoubleTapOnNextGlassPoursNothing(tab, byTouch);
  for (const first in presses) {
    for (const second in presses) await eachPressCountsOnce(tab, first, second);
  }
});
