#!/usr/bin/env node
// Plays the built page zoomed in, and with large text.
import assert from "node:assert/strict";
import { click, finger, middleOf } from "./support/hands.mjs";
import { boxesOf, outOfReach, overlap, resize } from "./support/layout.mjs";
import { openKnownBench } from "./support/player.mjs";
import { record } from "./support/recorder.mjs";

async function zoom(tab, width, height, textSize) {
  await resize(tab, width, height);
  await tab.send("Page.setFontSizes", { fontSizes: { standard: 16 * textSize } });
}

// The words of each match that doesn't hold all that's drawn in it.
const spilling = (tab, selector) => tab.run(selector => [...document.querySelectorAll(selector)].filter(each => {
  const [box, range] = [each.getBoundingClientRect(), new Range()];
  range.selectNodeContents(each);
  return [...range.getClientRects()].some(part =>
    part.left < box.left - 0.5 || part.right > box.right + 0.5 || part.top < box.top - 0.5 || part.bottom > box.bottom + 0.5);
}).map(each => each.textContent), selector);

async function faultsOf(tab, selector) {
  const boxes = await boxesOf(tab, selector);
  return [
    ...boxes.filter(box => boxes.some(other => other != box && overlap(box, other))).map(box => `"${box.words}" overlaps another`),
    ...(await outOfReach(tab, selector)).map(words => `"${words}" is out of reach`),
    ...(await spilling(tab, selector)).map(words => `"${words}" spills out`),
  ];
}

async function scrollTo(tab, selector) {
  await tab.run(selector => document.querySelector(selector).scrollIntoView({ block: "nearest" }), selector);
  return middleOf(tab, selector);
}

async function aGlassCanBePouredAndPutAway(tab) {
  await openKnownBench(tab);
  assert.deepEqual(await faultsOf(tab, "header button, .controls button"), []);
  const point = await scrollTo(tab, ".pour");
  await finger(tab, "touchStart", point);
  await tab.wait(8.4);
  await finger(tab, "touchEnd", point);
  await tab.wait(1);
  assert.deepEqual(await tab.texts(".caption h2"), ["It sings! 100 points"]);
  for (const button of ["header button", "dialog button.primary"]) {
    await click(tab, await scrollTo(tab, button));
    await tab.wait(1);
  }
  assert.deepEqual(await tab.texts("h1"), ["Pour Until It Sings"]);
}

await record(async tab => {
  for (const size of [[195, 422, 1], [390, 844, 2]]) {
    await zoom(tab, ...size);
    await aGlassCanBePouredAndPutAway(tab);
  }
});
