#!/usr/bin/env node
// Plays the built page zoomed in, and with large text.
import assert from "node:assert/strict";
import { click, finger, scrollTo, strike } from "./support/hands.mjs";
import { boxesOf, outOfReach, overlap, resize } from "./support/layout.mjs";
import { openKnownBench, refuseToCopy, refuseToSave, trueSet } from "./support/player.mjs";
import { record } from "./support/recorder.mjs";

async function zoom(tab, width, height, textSize) {
  await resize(tab, width, height);
  await tab.send("Page.setFontSizes", { fontSizes: { standard: 16 * textSize } });
}

// The words of each match that doesn't hold all that's drawn in it.
const spilling = (tab, selector) => tab.run(selector => [...document.querySelectorAll(selector)].filter(each => {
  const [box, range] = [each.getBoundingClientRect(), new Range()];
  range.selectNodeContents(each);
  return [...range.getClientRects()].some(part =>
    part.left < box.left - 0.5 || part.right > box.right + 0.5 || part.top < box.top - 0.5 || part.bottom > box.bottom + 0.5);
}).map(each => each.textContent), selector);

async function faultsOf(tab, selector) {
  const boxes = await boxesOf(tab, selector);
  return [
    ...boxes.filter(box => boxes.some(other => other != box && overlap(box, other))).map(box => `"${box.words}" overlaps another`),
    ...(await outOfReach(tab, selector)).map(words => `"${words}" is out of reach`),
    ...(await spilling(tab, selector)).map(words => `"${words}" spills out`),
  ];
}

async function aGlassCanBePouredAndPutAway(tab) {
  await openKnownBench(tab);
  assert.deepEqual(await faultsOf(tab, "header button, .controls button"), []);
  const point = await scrollTo(tab, ".pour");
  await finger(tab, "touchStart", point);
  await tab.wait(8.4);
  await finger(tab, "touchEnd", point);
  await tab.wait(1);
  assert.deepEqual(await tab.texts(".caption h2"), ["It sings! 100 points"]);
  for (const button of ["header button", "dialog button.primary"]) {
    await click(tab, await scrollTo(tab, button));
    await tab.wait(1);
  }
  assert.deepEqual(await tab.texts("h1"), ["Pour Until It Sings"]);
}

// Calls `look` on each screen, with every button that it can have.
async function tour(tab, look) {
  const after = async (label, selector) => {
    await tab.click(label);
    await tab.wait(0.6);
    await look(`after ${label}`, selector);
  };
  await tab.visit();
  await look("on the first screen");
  await after("Show me how");
  await after("Hear a third");

  await openKnownBench(tab, { waters: Array(6).fill(70_000) });
  await look("on the bench");
  for (const [state, place] of [["suspended", "with no sound"], ["running", "with sound again"]]) {
    await tab.run(state => { new AudioContext().state = state; }, state);
    await tab.wait(0.1);
    await look(place);
  }
  await after("Tap to pour");
  for (const label of ["Next glass", "Hear them play"]) {
    await strike(tab, "Enter");
    await tab.wait(0.5);
    await look("during a pour");
    await strike(tab, "Enter");
    await tab.wait(0.6);
    await look("after a pour");
    await after(label);
  }

  await tab.goTo(trueSet);
  await look("on a friend's set");
  await after("Start over", "dialog button");
  await tab.click("Cancel");
  await refuseToCopy(tab);
  await after("Copy a link", "dialog button");

  await tab.goTo("?set=a84");
  await refuseToSave(tab);
  await after("Ears only", "header button, .toast button, [role=alert] button");
}

// Text can also be enlarged by a style, of which the page's media queries know nothing.
async function everyButtonCanBeReached(tab) {
  const faults = [];
  const sizes = [[195, 422, 1], [230, 498, 1], [260, 563, 1], [422, 195, 1], [390, 844, 1.25], [390, 844, 1.5], [390, 844, 2], [844, 390, 2]];
  for (const [width, height, textSize, isByStyle] of [...sizes, [390, 844, 1.5, true], [390, 844, 2, true]]) {
    await zoom(tab, width, height, isByStyle ? 1 : textSize);
    await tour(tab, async (place, selector = "header > button, section :is(button, input)") => {
      if (isByStyle) await tab.run(size => { document.documentElement.style.fontSize = `${100 * size}%`; }, textSize);
      for (const fault of await faultsOf(tab, selector)) faults.push(`At ${width} by ${height} with text at ${100 * textSize}%, ${place}, ${fault}.`);
    });
  }
  assert.deepEqual(faults, []);
}

await record(async tab => {
  await everyButtonCanBeReached(tab);
  for (const size of [[195, 422, 1], [390, 844, 2]]) {
    await zoom(tab, ...size);
    await aGlassCanBePouredAndPutAway(tab);
  }
});
