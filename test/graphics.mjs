#!/usr/bin/env node
// Crashes a real Chromium's graphics process, which wipes its canvases.
import assert from "node:assert/strict";
import { setTimeout as sleep } from "node:timers/promises";
import { withChromium } from "./support/chromium.mjs";
import { click, muddle, startWith, text } from "./support/game.mjs";

const screenshot = async (tab) => (await tab.send("Page.captureScreenshot")).data;

// This runs in the page. It counts the pixels that plainly differ between two screenshots.
async function countChanges(...screenshots) {
  const [before, after] = await Promise.all(
    screenshots.map(async (data) => {
      const picture = await createImageBitmap(new Blob([Uint8Array.fromBase64(data)]));
      const pen = new OffscreenCanvas(picture.width, picture.height).getContext("2d", { willReadFrequently: true });
      pen.drawImage(picture, 0, 0);
      return pen.getImageData(0, 0, picture.width, picture.height).data;
    }),
  );
  return before.filter((value, i) => Math.abs(value - after[i]) > 8).length;
}

async function expectSameLook(tab, before) {
  const deadline = Date.now() + 20_000;
  for (;;) {
    const changes = await tab.read(`(${countChanges})("${before}", "${await screenshot(tab)}")`);
    if (changes === 0) return;
    assert.ok(Date.now() < deadline, `${changes} of the screen's colors have changed`);
    await sleep(250);
  }
}

async function settledScreenshot(tab) {
  let [last, now] = [null, await screenshot(tab)];
  while (last !== now) {
    await sleep(700);
    [last, now] = [now, await screenshot(tab)];
  }
  return now;
}

async function crashGraphics(browser, tab) {
  await tab.read(`window.wasLost = false`);
  await browser.command("Browser.crashGpuProcess");
  await tab.until("wasLost", 20);
}

// Drags the muddle's last piece from the table. The room is 920 high here, from -330.
async function hangPebble(tab) {
  const box = await tab.read(`document.querySelector("#window").getBoundingClientRect().toJSON()`);
  const at = (x, y) => ({ x: box.width / 2 + (x * box.height) / 920, y: ((y + 330) * box.height) / 920 });
  for (const [type, place] of [["mousePressed", at(0, 520)], ["mouseMoved", at(-70, 200)], ["mouseReleased", at(-70, 200)]]) {
    await tab.send("Input.dispatchMouseEvent", { type, ...place, button: "left", clickCount: 1 });
  }
}

const prelude = (poses) => `${startWith(poses)}; addEventListener("contextlost", () => (wasLost = true), true)`;

await withChromium([], async (browser) => {
  const tab = await browser.blankTab(prelude(muddle.with(4, {})));
  await tab.visit();
  await hangPebble(tab);
  assert.equal(await tab.read(text("#mismatch")), "168");
  const before = await settledScreenshot(tab);
  await crashGraphics(browser, tab);
  await expectSameLook(tab, before);
  await click(tab, "Undo");
  await tab.until(`${text("#mismatch")} === "150"`, 10);
});
