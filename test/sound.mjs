#!/usr/bin/env node
// Checks which notes a real Chromium plays under its rules for sound, which a page test can't hear.
import assert from "node:assert/strict";
import { withChromium } from "./support/chromium.mjs";
import { press } from "./support/game.mjs";

// Each sound is a note and its overtone, in hertz.
const chime = [587, 1621];
const clink = [1900, 5244];

// This runs in the page. It hangs First Boat's slab one turn away from matching a spot, and listens.
function prelude() {
  const poses = [{ place: { x: 5, y: 132 }, turn: 2 }, {}, {}, {}, {}, {}];
  localStorage.setItem("suncatcher", JSON.stringify({ hangings: [{ page: 0, poses }] }));

  window.notes = { started: 0, played: [] };
  const start = OscillatorNode.prototype.start;
  OscillatorNode.prototype.start = function (when) {
    notes.started += 1;
    this.addEventListener("ended", () => notes.played.push(Math.round(this.frequency.value)));
    start.call(this, when);
  };
}

async function middleOf(tab, selector) {
  const box = await tab.read(`document.querySelector("${selector}").getBoundingClientRect().toJSON()`);
  return { x: box.x + box.width / 2, y: box.y + box.height / 2 };
}

const left = { button: "left", clickCount: 1 };
const mouse = (tab, type, event) => tab.send("Input.dispatchMouseEvent", { type, ...event });
const touch = (tab, type, ...touchPoints) =>
  tab.send("Input.dispatchTouchEvent", { type, touchPoints });

async function earnChime(tab, slab) {
  await mouse(tab, "mouseMoved", slab);
  await tab.until(`document.querySelector(".can-grab")`);
  await mouse(tab, "mouseWheel", { ...slab, deltaX: 0, deltaY: -120 });
  await tab.until(`document.querySelector("#matched").textContent === "1 of 7 spots"`);
}

// Each of these takes the slab down, which earns a clink.
const gestures = {
  async click(tab) {
    const button = await middleOf(tab, "[aria-label='Start over']");
    await mouse(tab, "mousePressed", { ...button, ...left });
    await mouse(tab, "mouseReleased", { ...button, ...left });
  },
  async key(tab) {
    if (await tab.read(`document.querySelector(".hang").disabled`)) await press(tab, "n");
    await press(tab, "h");
  },
  async drag(tab, slab) {
    await mouse(tab, "mousePressed", { ...slab, ...left });
    await mouse(tab, "mouseMoved", { ...slab, x: 20, ...left });
    await mouse(tab, "mouseReleased", { ...slab, x: 20, ...left });
  },
  async finger(tab, slab) {
    await touch(tab, "touchStart", slab);
    await touch(tab, "touchMove", { ...slab, x: 20 });
    await touch(tab, "touchEnd");
  },
};

async function expectSounds(browser, title, steps, expected) {
  const tab = await browser.privateTab(`(${prelude})()`);
  const slab = await middleOf(tab, "#window");
  for (const step of steps) await step(tab, slab);
  await tab.until(`document.querySelector("#window").ariaLabel.includes("holding 0 of")`);
  await tab.until("notes.played.length === notes.started");
  const played = (await tab.read("notes.played")).sort((a, b) => a - b);
  assert.deepEqual(played, expected, `${title}: played [${played}], and not [${expected}]`);
  await tab.close();
}

await withChromium(["--autoplay-policy=document-user-activation-required"], async (browser) => {
  for (const [name, gesture] of Object.entries(gestures)) {
    await expectSounds(browser, `a first ${name}`, [gesture], clink);
    await expectSounds(browser, `the wheel, and then a ${name}`, [earnChime, gesture], clink);
  }

  const steps = [(tab) => press(tab, "n"), earnChime, gestures.key];
  await expectSounds(browser, "the wheel after a key", steps, [...chime, ...clink]);
});

await withChromium(["--autoplay-policy=no-user-gesture-required"], async (browser) => {
  const steps = [earnChime, (tab) => tab.until("notes.played.length"), gestures.click];
  await expectSounds(browser, "the wheel, with sound allowed at once", steps, [...chime, ...clink]);
});
