#!/usr/bin/env node
// Eases the built page's pour in ways that a page test can't.
import assert from "node:assert/strict";
import { bareClick, keyDown, keyUp, madeUpPointer, middleOf, mouse, sendEvents, strike } from "./support/hands.mjs";
import { caption, openKnownBench } from "./support/player.mjs";
import { record } from "./support/recorder.mjs";
import { assertNear, centsAbove, times } from "./support/sound.mjs";

const deadTrue = ["It sings! 100 points", "Do is dead true."];

async function aScreenReaderEases(tab, names) {
  const press = selector => sendEvents(tab, selector, names, { movesFocus: true });
  await openKnownBench(tab, { isTapToPour: true, waters: [72_500] });
  await strike(tab, "e");
  await press(".pour");
  await tab.wait(7.4);
  await press(".ease");
  await tab.wait(6);
  assert.equal(await tab.run(() => document.activeElement.id), "pour");
  await press(".pour");
  await tab.wait(1);
  assert.deepEqual(await caption(tab), ["It sings! 94 points", "High Do is 1.5 cents flat."]);
}

async function aPenSlidesOntoEase(tab) {
  await openKnownBench(tab);
  const [pour, ease] = [await middleOf(tab, ".pour"), await middleOf(tab, ".ease")];
  await mouse(tab, "mousePressed", pour, { pointerType: "pen", buttons: 1 });
  await tab.wait(7.4);
  await mouse(tab, "mouseMoved", ease, { pointerType: "pen", buttons: 1 });
  await tab.wait(6);
  await mouse(tab, "mouseReleased", ease, { pointerType: "pen", buttons: 0 });
  await tab.wait(1);
  assert.deepEqual(await caption(tab), ["It sings! 95 points", "Do is 1.3 cents flat."]);
}

// The mouse reaches Ease at 7.4 s, and moves about on it. A busy page hears of all that at 7.7 s.
async function aSlideCountsFromWhenItWasMade(tab) {
  await openKnownBench(tab);
  const [pour, ease] = [await middleOf(tab, ".pour"), await middleOf(tab, ".ease")];
  await mouse(tab, "mousePressed", pour);
  await tab.wait(7.7);
  await tab.run((pour, ease) => {
    const move = ({ x, y }, ago, more) => Object.defineProperty(
      new PointerEvent("pointermove", { bubbles: true, pointerType: "mouse", clientX: x, clientY: y, ...more }),
      "timeStamp",
      { value: performance.now() - ago },
    );
    const coalescedEvents = [move(pour, 400), move(ease, 300), move(ease, 0)];
    document.querySelector(".pour").dispatchEvent(move(ease, 0, { coalescedEvents }));
  }, pour, ease);
  await tab.wait(4.7);
  await mouse(tab, "mouseReleased", ease);
  await tab.wait(1);
  assert.deepEqual(await caption(tab), deadTrue);
}

// E goes down at 7.4 s, and a busy page hears of it at 7.7 s.
async function aKeyCountsFromWhenItWasPressed(tab) {
  await openKnownBench(tab);
  await keyDown(tab, "Space");
  await tab.wait(7.7);
  await tab.run(() => {
    const event = new KeyboardEvent("keydown", { bubbles: true, key: "e" });
    document.activeElement.dispatchEvent(Object.defineProperty(event, "timeStamp", { value: performance.now() - 300 }));
  });
  await tab.wait(4.7);
  await keyUp(tab, "Space");
  await tab.wait(1);
  assert.deepEqual(await caption(tab), deadTrue);
}

// Each key is what it types, and its place on a US keyboard. They're all pressed at 7.4 s.
async function aLayoutEases(tab, keys) {
  await openKnownBench(tab);
  await keyDown(tab, "Space");
  await tab.wait(7.4);
  for (const [types, place] of keys) await strike(tab, types, { code: place });
  await tab.wait(6);
  await keyUp(tab, "Space");
  await tab.wait(1);
  assert.deepEqual(await caption(tab), ["It sings! 95 points", "Do is 1.3 cents flat."]);
}

// Nothing that's typed here is an E, though the Russian and Greek ones look like it.
const otherAlphabets = [..."уУеЕεΕקثეէㄷいำा𞤫"];
const theRest = [..."fFéÉəßẹｅµ.>3€٣。\u0301", "Dead", "Process", "Unidentified", "End"];

async function onlyTheRightKeysEase(tab) {
  await openKnownBench(tab);
  await keyDown(tab, "Space");
  const isEased = () => tab.run(() => document.querySelector(".ease").ariaPressed == "true");
  const faults = [];
  for (const types of ["e", "E", ...otherAlphabets, ...theRest]) {
    for (const place of ["KeyE", "KeyT"]) {
      const eases = "eE".includes(types) || (place == "KeyE" && otherAlphabets.includes(types));
      const ways = { plain: {}, Shift: { modifiers: 8 }, Alt: { modifiers: 1 }, Ctrl: { modifiers: 2 }, Meta: { modifiers: 4 }, repeated: { autoRepeat: true } };
      for (const [way, more] of Object.entries(ways)) {
        const wasEased = await isEased();
        await strike(tab, types, { code: place, ...more });
        const hasSwitched = await isEased() != wasEased;
        if (hasSwitched != (eases && ["plain", "Shift"].includes(way))) faults.push(`${types} on ${place}, ${way}`);
      }
    }
  }
  assert.deepEqual(faults, []);
}

// Do is eased 2 seconds short of true, and is let go when it's true. Gives when the pour started.
async function pourEased(tab) {
  await openKnownBench(tab);
  await tab.wait(1);
  const pressed = await tab.time();
  await keyDown(tab, "Space");
  await tab.wait(6.4);
  await strike(tab, "e");
  await tab.wait(10);
  await keyUp(tab, "Space");
  await tab.wait(1);
  assert.deepEqual(await caption(tab), deadTrue);
  return pressed;
}

let pressed;
const sound = await record(async tab => {
  await aScreenReaderEases(tab, bareClick);
  await aScreenReaderEases(tab, madeUpPointer);
  await aPenSlidesOntoEase(tab);
  await aSlideCountsFromWhenItWasMade(tab);
  await aKeyCountsFromWhenItWasPressed(tab);
  await onlyTheRightKeysEase(tab);
  await aLayoutEases(tab, [[".", "KeyE"], ["e", "KeyD"]]);
  await aLayoutEases(tab, [["у", "KeyE"]]);
  pressed = await pourEased(tab);
});

// The trickle lowers Do by 6.7 cents a second here. The pitch bends at the switch, and doesn't jump.
const alone = sound.without(sound.toneNear(384, pressed - 0.7, 1.2));
const centsAt = seconds => centsAbove(alone.toneNear(386, pressed + seconds, 0.2).hertz, 384);
for (const seconds of times(5.4, 6.3, 0.3)) assertNear(centsAt(seconds), 13.6 + 6.7 * (6.4 - seconds), 0.25, `Do at ${seconds} s`);
for (const seconds of times(6.5, 16.3, 0.3)) assertNear(centsAt(seconds), 1.36 * (16.4 - seconds), 0.25, `Do at ${seconds} s`);

// No glass comes near this frequency, so it's all water. Its bubbles repeat every 3 seconds.
const [plain, eased] = [5, 8].map(start => sound.throb(1150, pressed + start, pressed + start + 1.3).loudest);
assert(0.3 * plain < eased && eased < 0.7 * plain, `The water goes from ${plain} to ${eased} when it's eased.`);
