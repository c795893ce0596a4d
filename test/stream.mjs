#!/usr/bin/env node
// Looks at the stream in each glass. A page test can't read colors, or move the finger's animation on.
import assert from "node:assert/strict";
import { keyDown, keyUp } from "./support/hands.mjs";
import { openKnownBench, turns } from "./support/player.mjs";
import { record } from "./support/recorder.mjs";

// This runs in the page, as does the next. It gives the hues of the jug's water, the stream and the
// glass's water, in degrees.
function hues() {
  return [[".jug-water", "fill"], [".stream", "stroke"], [".own .water", "fill"]].map(([selector, paint]) => {
    const [red, green, blue] = getComputedStyle(document.querySelector(selector))[paint].match(/[\d.]+/g).map(Number);
    return Math.atan2(Math.sqrt(3) * (green - blue), 2 * red - green - blue) * 180 / Math.PI;
  });
}

// The space between the stream's edge and the finger, all through the finger's round.
function gaps() {
  const stream = document.querySelector(".stream");
  const edge = new DOMPoint(stream.getAttribute("stroke-width") / 2, 0).matrixTransform(stream.getScreenCTM()).x;
  const animations = document.querySelector(".own .across").getAnimations({ subtree: true });
  return Array.from({ length: 57 }, (_, step) => {
    for (const animation of animations) animation.currentTime = step * 50;
    return document.querySelector(".own .along path").getBoundingClientRect().left - edge;
  });
}

await record(async tab => {
  for (const [turn, { name }] of turns.entries()) {
    await openKnownBench(tab, { waters: Array(turn).fill(70_000) });
    await keyDown(tab, "Space");

    // The stream is widest as it starts.
    await tab.wait(0.5);
    const [inJug, inStream, inGlass] = await tab.run(hues);
    assert([inJug, inStream].every(hue => Math.abs(hue - inGlass) < 2), `${name}'s water changes color: ${[inJug, inStream, inGlass]}`);
    const spaces = await tab.run(gaps);
    assert(Math.min(...spaces) > 0, `The finger crosses ${name}'s stream.`);
    assert(Math.max(...spaces) > Math.min(...spaces), `${name}'s finger doesn't move.`);
    await keyUp(tab, "Space");
  }
});
