#!/usr/bin/env node
// Checks which notes a real Chromium plays under its rules for sound, which a page test can't hear.
import assert from "node:assert/strict";
import { withChromium } from "./support/chromium.mjs";
import { boxOf, holds, hung, leftButton, mouse, press, startWith, text } from "./support/game.mjs";

// Each sound is a note and its overtone, in hertz.
const chime = [587, 1621];
const clink = [1900, 5244];

// First Boat's slab is one turn away from matching a spot.
const poses = [hung(5, 132, 2), {}, {}, {}, {}, {}];

// This runs in the page, and records the notes.
function listen() {
  window.notes = { started: 0, played: [] };
  const start = OscillatorNode.prototype.start;
  OscillatorNode.prototype.start = function (when) {
    notes.started += 1;
    this.addEventListener("ended", () => notes.played.push(Math.round(this.frequency.value)));
    start.call(this, when);
  };
}

async function middleOf(tab, selector) {
  const box = await boxOf(tab, selector);
  return { x: box.x + box.width / 2, y: box.y + box.height / 2 };
}

const touch = (tab, type, ...touchPoints) =>
  tab.send("Input.dispatchTouchEvent", { type, touchPoints });

async function earnChime(tab, slab) {
  await mouse(tab, "mouseMoved", slab);
  await tab.until(`document.querySelector(".can-grab")`);
  await mouse(tab, "mouseWheel", { ...slab, deltaX: 0, deltaY: -120 });
  await tab.until(`${text("#matched")} === "1 of 7 spots"`);
}

// Each of these takes the slab down, which earns a clink.
const gestures = {
  async click(tab) {
    const button = await middleOf(tab, "[aria-label='Start over']");
    await mouse(tab, "mousePressed", { ...button, ...leftButton });
    await mouse(tab, "mouseReleased", { ...button, ...leftButton });
  },
  async key(tab) {
    if (await tab.read(`document.querySelector(".hang").disabled`)) await press(tab, "n");
    await press(tab, "h");
  },
  async drag(tab, slab) {
    await mouse(tab, "mousePressed", { ...slab, ...leftButton });
    await mouse(tab, "mouseMoved", { ...slab, x: 20, ...leftButton });
    await mouse(tab, "mouseReleased", { ...slab, x: 20, ...leftButton });
  },
  async finger(tab, slab) {
    await touch(tab, "touchStart", slab);
    await touch(tab, "touchMove", { ...slab, x: 20 });
    await touch(tab, "touchEnd");
  },
};

async function expectSounds(browser, title, steps, expected) {
  const tab = await browser.privateTab(`${startWith(poses)}; (${listen})()`);
  const slab = await middleOf(tab, "#window");
  for (const step of steps) await step(tab, slab);
  await tab.until(holds(0));
  await tab.until("notes.played.length === notes.started");
  const played = (await tab.read("notes.played")).sort((a, b) => a - b);
  assert.deepEqual(played, expected, `${title}: played [${played}], and not [${expected}]`);
  await tab.close();
}

await withChromium(["--autoplay-policy=document-user-activation-required"], async (browser) => {
  for (const [name, gesture] of Object.entries(gestures)) {
    await expectSounds(browser, `a first ${name}`, [gesture], clink);
    await expectSounds(browser, `the wheel, and then a ${name}`, [earnChime, gesture], clink);
  }

  const steps = [(tab) => press(tab, "n"), earnChime, gestures.key];
  await expectSounds(browser, "the wheel after a key", steps, [...chime, ...clink]);
});

await withChromium(["--autoplay-policy=no-user-gesture-required"], async (browser) => {
  const steps = [earnChime, (tab) => tab.until("notes.played.length"), gestures.click];
  await expectSounds(browser, "the wheel, with sound allowed at once", steps, [...chime, ...clink]);
});
