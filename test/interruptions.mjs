#!/usr/bin/env node
// Interrupts the built page in ways that a page test can't.
import assert from "node:assert/strict";
import { keyDown, keyUp, middleOf, mouse, strike } from "./support/hands.mjs";
import { caption, learnTrueHolds, openKnownBench, refuseToCopy, trueSet } from "./support/player.mjs";
import { record } from "./support/recorder.mjs";

// The focus moves to a frame, so the browser itself sends a blur while the page stays in sight.
function leaveWindow() {
  const frame = document.body.appendChild(document.createElement("iframe"));
  frame.contentWindow.focus();
  return document.visibilityState == "visible" && document.activeElement == frame;
}

function comeBack() {
  document.querySelector("iframe").remove();
  window.focus();
}

// The pour is true just as the player leaves. Any more water, then or later, would cost points.
async function leavingEndsThePour(tab, hold) {
  await tab.visit();
  await tab.click("Start tuning");
  await tab.wait(0.1);
  await keyDown(tab, "Space");
  await tab.wait(hold);
  assert.deepEqual(await tab.texts(".caption h2"), ["Listen…"]);
  assert(await tab.run(leaveWindow));
  await tab.wait(3);
  assert.deepEqual(await tab.texts(".caption h2"), ["It sings! 100 points"]);
  await tab.run(comeBack);
  await keyUp(tab, "Space");
  await tab.wait(1);
  assert.deepEqual(await tab.texts(".caption h2"), ["It sings! 100 points"]);
}

async function leavingEndsAnEasedPour(tab) {
  await openKnownBench(tab);
  await keyDown(tab, "Space");
  await tab.wait(7.4);
  await strike(tab, "e");
  await tab.wait(2.5);
  assert(await tab.run(leaveWindow));
  await tab.wait(1);
  await tab.run(comeBack);
  await strike(tab, "e");
  await tab.run(() => document.querySelector(".ease").click());
  await tab.wait(1);
  assert.deepEqual(await caption(tab), ["Sweet. 87 points", "Do is 3.4 cents sharp: the pour ended when you left the page."]);
}

// The pour is true just as the left button comes up. Another goes down during it, and comes up
// before or after that, with the mouse still on the jug's button or off it.
async function onlyTheLeftButtonPours(tab, hold, { other, liftsFirst, slidesOff }) {
  await tab.visit();
  await tab.click("Start tuning");
  await tab.wait(0.1);
  const point = await middleOf(tab, ".pour");
  let buttons = 0;
  const use = (type, button) => {
    if (type != "mouseMoved") buttons ^= { left: 1, right: 2, middle: 4 }[button];
    return mouse(tab, type, point, { button, buttons });
  };

  await use("mousePressed", "left");
  await tab.wait(1);
  if (slidesOff) point.y -= 200;
  await use("mouseMoved", "left");
  await use("mousePressed", other);
  if (liftsFirst) await use("mouseReleased", other);
  await tab.wait(hold - 1);
  await use("mouseReleased", "left");
  await tab.wait(1);
  if (!liftsFirst) await use("mouseReleased", other);
  await tab.wait(0.1);
  assert.deepEqual(await tab.texts(".caption h2"), ["It sings! 100 points"], JSON.stringify({ other, liftsFirst, slidesOff }));
}

async function refusedLinkIsShown(tab) {
  const shownLinks = () => tab.run(() => [...document.querySelectorAll("dialog[open] input")].map(field => field.value));
  await tab.visit(trueSet);
  await refuseToCopy(tab);
  await tab.click("Copy a link");
  await tab.wait(0.5);
  assert.deepEqual(await shownLinks(), [tab.address + trueSet]);
  await tab.click("Close");
  await tab.wait(0.5);
  assert.deepEqual(await shownLinks(), []);
}

// Mute comes before the page has made any sound, and is lifted in the middle of a tune.
async function playMuted(tab) {
  await tab.visit(trueSet);
  await tab.click("Mute");
  await tab.click("Play this set");
  await tab.wait(3);
  await tab.click("Mute");
  await tab.wait(1);
}

const sound = await record(async tab => {
  const [hold] = await learnTrueHolds(tab);
  await leavingEndsThePour(tab, hold);
  for (const other of ["right", "middle"]) {
    for (const liftsFirst of [true, false]) {
      for (const slidesOff of [false, true]) await onlyTheLeftButtonPours(tab, hold, { other, liftsFirst, slidesOff });
    }
  }
  await leavingEndsAnEasedPour(tab);
  await refusedLinkIsShown(tab);
  await playMuted(tab);
});

assert.equal(sound.peak(0, 2.9), 0, "A page that's muted from the start makes a sound.");
assert(sound.peak(3.2, 4) > 0.05, "The tune isn't heard after Mute is lifted.");
