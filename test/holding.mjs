#!/usr/bin/env node
// Holds the built page's jug, while other hands do other things.
import assert from "node:assert/strict";
import { click, finger, keyDown, keyUp, middleOf, mouse, tap } from "./support/hands.mjs";
import { caption, openKnownBench } from "./support/player.mjs";
import { record } from "./support/recorder.mjs";

async function aFingerLeavesTheMousesPour(tab) {
  await openKnownBench(tab);
  const point = await middleOf(tab, ".pour");
  await mouse(tab, "mousePressed", point);
  await tab.wait(5);
  await tap(tab, point);
  await tab.wait(4.4);
  assert.deepEqual(await tab.texts(".caption h2"), ["Listen…"]);
  await mouse(tab, "mouseReleased", point);
  await tab.wait(1);
  assert.deepEqual(await caption(tab), ["A gentle waver. 73 points", "Do is 6.9 cents flat: you let go late."]);
}

async function aFingerStopsATappedPour(tab) {
  await openKnownBench(tab, { isTapToPour: true });
  const point = await middleOf(tab, ".pour");
  await click(tab, point);
  await tab.wait(7.4);
  await tap(tab, point);
  await tab.wait(1);
  assert.deepEqual(await caption(tab), ["A gentle waver. 73 points", "Do is 6.8 cents sharp: you stopped early."]);
}

// Each hand can go down at a point, move to another, and lift there. `buttons` is all that are down.
const pointer = (pointerType, button, bit) => ({
  down: (tab, point) => mouse(tab, "mousePressed", point, { pointerType, button, buttons: tab.buttons[pointerType] |= bit }),
  move: (tab, point) => mouse(tab, "mouseMoved", point, { pointerType, button, buttons: tab.buttons[pointerType] }),
  lift: (tab, point) => mouse(tab, "mouseReleased", point, { pointerType, button, buttons: tab.buttons[pointerType] &= ~bit }),
});
const touch = id => ({
  isFinger: true,
  down: (tab, point) => finger(tab, "touchStart", point, { id }),
  move: (tab, point) => finger(tab, "touchMove", point, { id }),
  lift: (tab, point) => finger(tab, "touchEnd", point, { id }),
});
const keyboard = (name, code, windowsVirtualKeyCode) => ({
  isKey: true,
  down: tab => keyDown(tab, name, { code, windowsVirtualKeyCode }),
  move: () => {},
  lift: tab => keyUp(tab, name, { code, windowsVirtualKeyCode }),
});

const holders = {
  "the mouse": pointer("mouse", "left", 1),
  "a pen": pointer("pen", "left", 1),
  "a finger": touch(0),
  "Space": keyboard("Space", "Space", 32),
  "Enter": keyboard("Enter", "Enter", 13),
};
const others = {
  ...holders,
  "the right button": pointer("mouse", "right", 2),
  "the middle button": pointer("mouse", "middle", 4),
  "another finger": touch(1),
  "the keypad's Enter": keyboard("Enter", "NumpadEnter", 13),
  "Tab": keyboard("Tab", "Tab", 9),
  "Escape": keyboard("Escape", "Escape", 27),
  "the menu key": keyboard("ContextMenu", "ContextMenu", 93),
};

// A menu would take the holding hand away from the page, but a headless browser never shows one.
function noteMenus() {
  addEventListener("contextmenu", event => { window.hasMenu ||= !event.defaultPrevented; });
}

async function onlyAPourKeepsTheMenuShut(tab) {
  await openKnownBench(tab);
  await tab.run(noteMenus);
  const opensMenu = async () => {
    await tab.run(() => { window.hasMenu = null; });
    await click(tab, await middleOf(tab, "h1"), { button: "right" });
    return tab.run(() => window.hasMenu);
  };
  assert.equal(await opensMenu(), true, "The menu is shut before a pour.");
  await keyDown(tab, "Space");
  await tab.wait(1);
  assert.equal(await opensMenu(), false, "The menu opens during a pour.");
  await keyUp(tab, "Space");
  await tab.wait(1);
  assert.equal(await opensMenu(), true, "The menu is shut after a pour.");
}

// The other hand presses and drags in each place. Then the holder lets go, away from the button.
// A second's pour leaves Do 124.3 cents sharp.
async function whatGoesWrong(tab, holder, other) {
  await openKnownBench(tab);
  await tab.run(noteMenus);
  tab.buttons = { mouse: 0, pen: 0 };
  const [pour, stage, mute] = await Promise.all([".pour", ".stage", "header button:last-of-type"].map(each => middleOf(tab, each)));

  // A finger that was resting on the screen already could turn the hold into a pinch.
  if (other.isFinger) await other.down(tab, stage);
  await holder.down(tab, pour);
  if (other.isFinger) for (const step of [other.move, other.lift]) await step(tab, mute);
  await tab.wait(0.5);
  for (const point of other.isKey ? [pour] : [pour, stage, mute]) {
    await Promise.all([other.down(tab, point), other.lift(tab, point)]);
    const aside = { x: point.x - 60, y: point.y + 10 };
    await other.down(tab, point);
    await other.move(tab, aside);
    await other.lift(tab, aside);
  }

  await tab.wait(0.5);
  if ((await tab.texts(".pour.held")).length == 0) return "ends the pour";
  await holder.move(tab, stage);
  await holder.lift(tab, stage);
  await tab.wait(1);
  if ((await caption(tab))[1] != "Do is 124.3 cents sharp: you let go early.") return "keeps letting go from counting";
  if (await tab.run(() => window.hasMenu)) return "opens a menu";
}

async function onlyTheHolderEndsAPour(tab) {
  const faults = [];
  for (const holder in holders) {
    for (const other in others) {
      if (other == holder) continue;
      const fault = await whatGoesWrong(tab, holders[holder], others[other]);
      if (fault) faults.push(`While ${holder} holds, ${other} ${fault}.`);
      if (fault == "ends the pour") await holders[holder].lift(tab, { x: 0, y: 0 });
    }
  }
  assert.deepEqual(faults, []);
}

await record(async tab => {
  await onlyTheHolderEndsAPour(tab);
  await aFingerStopsATappedPour(tab);
  await aFingerLeavesTheMousesPour(tab);
  await onlyAPourKeepsTheMenuShut(tab);
});
