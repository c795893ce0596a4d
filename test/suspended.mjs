#!/usr/bin/env node
// Suspends the built page's sound, as a phone does for a call, and checks how it comes back. This
// needs the browser's own audio context, so it runs in real time.
import assert from "node:assert/strict";
import { setTimeout as sleep } from "node:timers/promises";
import { until, withTab } from "./support/chromium.mjs";
import { click, finger, keyDown, keyUp, middleOf, strike, tap } from "./support/hands.mjs";
import { installProbe, isSounding, listen, loudest } from "./support/live_sound.mjs";
import { trueSet } from "./support/player.mjs";

// This runs in the page. After `takeCall`, the sound can't be resumed until the next press. A
// browser either rejects a request to resume it, or leaves that waiting.
function installPhone() {
  let refuse;
  let pressed = Promise.withResolvers();
  for (const name of ["mousedown", "touchend", "keydown"]) {
    addEventListener(name, () => (refuse = null, pressed.resolve()), true);
  }
  const refusals = {
    rejects: () => Promise.reject(new DOMException("", "NotAllowedError")),
    waits: () => pressed.promise.then(() => probe.context.resume()),
  };
  window.AudioContext = class extends AudioContext {
    resume() {
      return refuse ? refuse() : super.resume();
    }
  };
  window.takeCall = refusal => {
    [refuse, pressed] = [refusals[refusal], Promise.withResolvers()];
    return probe.context.suspend();
  };
}

async function takeCall(tab, refusal = "rejects") {
  await until(() => isSounding(tab), "The sound never starts.");
  await tab.run(refusal => takeCall(refusal), refusal);
}

// The loudest sample of the next half second, or of just before it, by the audio's own clock.
const peak = async tab => loudest(await listen(tab, 0.5));

// The player has to hear the two glasses before spending the pour.
async function enterWakesTheBench(tab) {
  await tab.visit();
  await tab.click("Start tuning");
  await takeCall(tab);
  await strike(tab, "Enter");
  await until(() => isSounding(tab), "The bench stays silent after Enter.");
  assert.deepEqual(await tab.texts(".own .water"), []);
}

const untilOffered = (tab, words) => until(
  async () => (await tab.texts(".controls button"))[0].startsWith(words),
  `The bench doesn't offer "${words}".`,
);

async function holdFinger(tab) {
  const point = await middleOf(tab, ".controls button");
  await finger(tab, "touchStart", point);
  await sleep(3000);
  await finger(tab, "touchEnd", point);
}

// The sound can't come back until the finger lifts.
async function aHeldFingerPoursNothingInSilence(tab, refusal) {
  await tab.visit();
  await tab.click("Start tuning");
  await takeCall(tab, refusal);
  await untilOffered(tab, "Hear the glasses");
  await holdFinger(tab);
  await untilOffered(tab, "Hold to pour");
  assert(await peak(tab) > 0.05, `When the browser ${refusal}, the glasses don't sing again.`);
  assert.deepEqual(await tab.texts(".own .water"), []);
}

async function hearingStartsNoTappedPour(tab) {
  await tab.visit();
  await tab.click("Tap to pour");
  await tab.click("Start tuning");

  // The page has time to draw the pour button between a key's two halves.
  const unhurried = name => async () => {
    await keyDown(tab, name);
    await keyUp(tab, name);
  };
  const point = await middleOf(tab, ".controls button");
  for (const press of [() => tap(tab, point), () => click(tab, point), unhurried("Space"), unhurried("Enter")]) {
    await takeCall(tab);
    await untilOffered(tab, "Hear the glasses");
    await press();
    assert(await peak(tab) > 0.05, "The glasses don't sing again.");
    await untilOffered(tab, "Start pouring");
  }

  await tab.click("Mute");
  await until(async () => await peak(tab) < 0.001, "Mute leaves some sound.");
  await untilOffered(tab, "Start pouring");
  assert.deepEqual(await tab.texts(".own .water"), []);
  await tab.click("Tap to pour");
}

// The call began before the page had made any sound.
async function soundThatNeverStartsIsWaitedFor(tab) {
  await tab.visit();
  await tab.run(() => {
    window.AudioContext = function () { return Object.assign(new OfflineAudioContext(1, 1, 48_000), { resume: async () => {} }); };
  });
  await tab.click("Start tuning");
  await untilOffered(tab, "Hear the glasses");
  await holdFinger(tab);
  await untilOffered(tab, "Hold to pour");
}

// None of these lands on a control, or asks for a sound. With no count, the mouse sends no click.
const corner = { x: 3, y: 3 };
const presses = {
  "a key": tab => strike(tab, "q"),
  "the mouse": tab => click(tab, corner, { clickCount: 0 }),
  "a touch": tab => tap(tab, corner),
};

const screens = [["", "Play Do"], ["", "Show me how"], ["", "Start tuning"], [trueSet, "Play Do"]];

async function anyPressWakesAnyScreen(tab) {
  for (const [query, button] of screens) {
    await tab.visit(query);
    await tab.click(button);
    for (const [name, press] of Object.entries(presses)) {
      await takeCall(tab);
      await press(tab);
      await until(() => isSounding(tab), `After "${button}", ${name} doesn't bring the sound back.`);
    }
  }
}

// Where the browser allows it, coming back to the page is enough.
async function comingBackWakesTheBench(tab) {
  await tab.visit();
  await tab.click("Start tuning");
  await until(() => isSounding(tab), "The sound never starts.");
  await tab.run(async () => {
    await probe.context.suspend();
    document.dispatchEvent(new Event("visibilitychange", { bubbles: true }));
  });
  await until(() => isSounding(tab), "The bench stays silent when the player comes back.");
}

// Every kind of sound is asked for during the call, and is over by the end of it.
async function missedSoundsStayMissed(tab, refusal) {
  await tab.visit(trueSet);
  await tab.click("Play Do");
  await until(async () => await peak(tab) < 0.001, "The glass never stops ringing.");
  await takeCall(tab, refusal);
  await tab.click("Can-Can");
  await sleep(3000);
  for (const button of ["Stop", "Play Mi", "Tune your own", "Start over", "Show me how", "Start over"]) {
    await tab.click(button);
  }
  await sleep(1200);
  await strike(tab, "q");
  const level = await peak(tab);
  assert(level < 0.001, `When the browser ${refusal}, sounds that were missed come later, and peak at ${level}.`);

  await takeCall(tab, refusal);
  await strike(tab, "5");
  assert(await peak(tab) > 0.05, `When the browser ${refusal}, the note that brings the sound back isn't heard.`);
}

await withTab(async tab => {
  await tab.prepare(installProbe);
  await tab.prepare(installPhone);
  await anyPressWakesAnyScreen(tab);
  await enterWakesTheBench(tab);
  await comingBackWakesTheBench(tab);
  await hearingStartsNoTappedPour(tab);
  await soundThatNeverStartsIsWaitedFor(tab);
  for (const refusal of ["waits", "rejects"]) {
    await aHeldFingerPoursNothingInSilence(tab, refusal);
    await missedSoundsStayMissed(tab, refusal);
  }
});
