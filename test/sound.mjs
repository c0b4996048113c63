#!/usr/bin/env node
// Checks which notes a real Chromium plays under its rules for sound, which a page test can't hear.
import assert from "node:assert/strict";
import { withChromium } from "./support/chromium.mjs";

// Each sound is a note and its overtone, in hertz.
const chime = [587, 1621];
const clink = [1900, 5244];

// This runs in the page. It hangs First Boat's slab one turn away from matching a spot, and listens.
function prelude() {
  const poses = [{ place: { x: 5, y: 132 }, turn: 2 }, {}, {}, {}, {}, {}];
  localStorage.setItem("suncatcher", JSON.stringify({ hangings: [{ page: 0, poses }] }));

  window.notes = { started: 0, played: [] };
  const start = OscillatorNode.prototype.start;
  OscillatorNode.prototype.start = function (when) {
    notes.started += 1;
    this.addEventListener("ended", () => notes.played.push(Math.round(this.frequency.value)));
    start.call(this, when);
  };
}

async function middleOf(tab, selector) {
  const box = await tab.read(`document.querySelector("${selector}").getBoundingClientRect().toJSON()`);
  return { x: box.x + box.width / 2, y: box.y + box.height / 2 };
}

const mouse = (tab, type, event) => tab.send("Input.dispatchMouseEvent", { type, ...event });
const left = { button: "left", clickCount: 1 };

// The wheel turns the slab, which earns a chime. The rest take it down, which earns a clink.
const moves = {
  async wheel(tab, slab) {
    await mouse(tab, "mouseMoved", slab);
    await tab.until(`document.querySelector(".can-grab")`);
    await mouse(tab, "mouseWheel", { ...slab, deltaX: 0, deltaY: -120 });
  },
  async click(tab) {
    const button = await middleOf(tab, ".hang");
    await mouse(tab, "mousePressed", { ...button, ...left });
    await mouse(tab, "mouseReleased", { ...button, ...left });
  },
};

async function expectSounds(openTab, names, expected) {
  const tab = await openTab(`(${prelude})()`);
  const slab = await middleOf(tab, "#window");
  for (const name of names) {
    await moves[name](tab, slab);
    await tab.until(
      name === "wheel"
        ? `document.querySelector("#matched").textContent === "1 of 7 spots"`
        : `document.querySelector("#window").ariaLabel.includes("holding 0 of")`,
    );
  }

  await tab.until("notes.played.length === notes.started");
  const played = (await tab.read("notes.played")).sort((a, b) => a - b);
  assert.deepEqual({ names, played }, { names, played: expected });
  await tab.close();
}

await withChromium(["--autoplay-policy=document-user-activation-required"], async (openTab) => {
  await expectSounds(openTab, ["wheel", "click"], clink);
});
