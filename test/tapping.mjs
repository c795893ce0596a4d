#!/usr/bin/env node
// Presses the built page with Tap to pour on, in ways that a page test can't.
import assert from "node:assert/strict";
import { openKnownBench } from "./support/player.mjs";
import { record } from "./support/recorder.mjs";

const openBench = (tab, { isTapToPour = true } = {}) => openKnownBench(tab, { isTapToPour });

const middleOfButton = tab => tab.run(() => {
  const { x, y, width, height } = document.querySelector("section button").getBoundingClientRect();
  return { x: x + width / 2, y: y + height / 2 };
});

// The browser tells a tap from a long press by these times, so a busy machine can't change which it is.
async function touch(tab, seconds, { at, start = Date.now() / 1000 } = {}) {
  const touchPoints = [at ?? await middleOfButton(tab)];
  await tab.send("Input.dispatchTouchEvent", { type: "touchStart", touchPoints, timestamp: start });
  await tab.wait(seconds);
  await tab.send("Input.dispatchTouchEvent", { type: "touchEnd", touchPoints: [], timestamp: start + 0.05 });
}

async function mouseClick(tab, { at, clickCount = 1 } = {}) {
  const point = at ?? await middleOfButton(tab);
  for (const type of ["mousePressed", "mouseReleased"]) {
    await tab.send("Input.dispatchMouseEvent", { type, button: "left", clickCount, ...point });
  }
}

// Some screen readers make up a pointer's events before their click, and some give it a count.
const sendEvents = (names, detail) => tab => tab.run((names, detail) => {
  const button = document.querySelector("section button");
  for (const name of names) button.dispatchEvent(new PointerEvent(name, { bubbles: true, detail, pointerId: 1 }));
}, names, detail);

const presses = {
  "a bare click": sendEvents(["click"], 0),
  "a counted click": sendEvents(["click"], 1),
  "a made-up pointer": sendEvents(["pointerdown", "mousedown", "pointerup", "mouseup", "click"], 0),
  "the mouse": tab => mouseClick(tab),
  "a finger": tab => touch(tab, 0),
  "Enter": tab => tab.press("Enter"),
};

// A second pours 15,375 parts, which take Do from 149.545 cents sharp to 124.334.
async function eachPressCountsOnce(tab, first, second) {
  await openBench(tab);
  await presses[first](tab);
  await tab.wait(1);
  await presses[second](tab);
  await tab.wait(1);
  const [caption] = await tab.texts(".caption p");
  assert.match(caption, /^Do is 124\.3 cents sharp/, `After ${first} and ${second}: ${caption}`);
  await presses["a bare click"](tab);
  await tab.wait(0.1);
  assert.deepEqual(await tab.texts(".caption h2"), ["Glass 2 of 8, the thistle"]);
}

async function spaceStopsWhatAClickStarted(tab) {
  await openBench(tab);
  await presses["a bare click"](tab);
  await tab.wait(9.4);
  await tab.space("keyDown");
  await tab.wait(2);
  await tab.space("keyUp");
  await tab.wait(1);
  assert.deepEqual(await tab.texts(".caption > *"), ["A gentle waver. 73 points", "Do is 6.9 cents flat: you stopped late."]);
}

async function aBareClickNeedsTheSwitch(tab) {
  await openBench(tab, { isTapToPour: false });
  await presses["a bare click"](tab);
  await tab.wait(2);
  assert.deepEqual(await tab.texts(".caption h2, .own .water"), ["Glass 1 of 8, the burgundy glass"]);
}

// A phone can be set to take a slow touch for a tap on whatever is there at the end. Chromium sends
// Next glass all of that tap but its click, which this adds.
async function aSlowTapOnlyStops(tab) {
  await openBench(tab);
  await tab.press("Enter");
  await tab.wait(1);
  await touch(tab, 0.7);
  await presses["a counted click"](tab);
  await tab.wait(1);
  assert.deepEqual(await tab.texts(".caption h2"), ["Ouch. 0 points"]);
}

async function aDoubleTapOnNextGlassPoursNothing(tab, byTouch) {
  await eachPressCountsOnce(tab, "Enter", "Enter");
  for (const _ of [1, 2]) {
    await tab.press("Enter");
    await tab.wait(1);
  }
  const [at, start] = [await middleOfButton(tab), Date.now() / 1000];
  for (const clickCount of [1, 2]) {
    await (byTouch ? touch(tab, 0.05, { at, start: start + clickCount * 0.2 }) : mouseClick(tab, { at, clickCount }));
    await tab.wait(0.15);
  }
  await tab.wait(2);
  assert.deepEqual(await tab.texts("[aria-current=step] span, .own .water"), ["Fa"], `byTouch is ${byTouch}.`);
}

await record(async tab => {
  await spaceStopsWhatAClickStarted(tab);
  await aBareClickNeedsTheSwitch(tab);
  await aSlowTapOnlyStops(tab);
  for (const byTouch of [false, true]) await aDoubleTapOnNextGlassPoursNothing(tab, byTouch);
  for (const first in presses) {
    for (const second in presses) await eachPressCountsOnce(tab, first, second);
  }
});
