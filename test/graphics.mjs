#!/usr/bin/env node
// Crashes a real Chromium's graphics process, which wipes its canvases.
import assert from "node:assert/strict";
import { setTimeout as sleep } from "node:timers/promises";
import { withChromium } from "./support/chromium.mjs";
import { boxOf, click, leftButton, linkTo, mouse, muddle, press, shows, startWith, text } from "./support/game.mjs";

const screenshot = async (tab) => (await tab.send("Page.captureScreenshot")).data;

// This runs in the page. It counts the pixels that plainly differ between two screenshots.
async function countChanges(...screenshots) {
  const [before, after] = await Promise.all(
    screenshots.map(async (data) => {
      const picture = await createImageBitmap(new Blob([Uint8Array.fromBase64(data)]));
      const pen = new OffscreenCanvas(picture.width, picture.height).getContext("2d", { willReadFrequently: true });
      pen.drawImage(picture, 0, 0);
      return pen.getImageData(0, 0, picture.width, picture.height).data;
    }),
  );
  return before.filter((value, i) => Math.abs(value - after[i]) > 8).length;
}

async function expectSameLook(tab, before) {
  const deadline = Date.now() + 20_000;
  for (;;) {
    const changes = await tab.read(`(${countChanges})("${before}", "${await screenshot(tab)}")`);
    if (changes === 0) return;
    assert.ok(Date.now() < deadline, `${changes} of the screen's colors have changed`);
    await sleep(250);
  }
}

async function settledScreenshot(tab) {
  let [last, now] = [null, await screenshot(tab)];
  while (last !== now) {
    await sleep(700);
    [last, now] = [now, await screenshot(tab)];
  }
  return now;
}

// This runs in the page. It hears of any canvas that's wiped, even one that isn't on the page.
function listen() {
  const getContext = HTMLCanvasElement.prototype.getContext;
  HTMLCanvasElement.prototype.getContext = function (kind) {
    this.oncontextrestored = () => (window.wasWiped = true);
    return getContext.call(this, kind, { willReadFrequently: Boolean(window.sparesPage) && this.isConnected });
  };
}

async function crashGraphics(browser, tab, meanwhile) {
  await tab.read("window.wasWiped = false");
  await browser.command("Browser.crashGpuProcess");
  await meanwhile?.();
  await tab.until("wasWiped", 20);
}

// Drags the muddle's last piece from the table. The room is 920 high here, from -330.
async function hangPebble(tab) {
  const box = await boxOf(tab, "#window");
  const at = (x, y) => ({ x: box.width / 2 + (x * box.height) / 920, y: ((y + 330) * box.height) / 920 });
  for (const [type, place] of [["mousePressed", at(0, 520)], ["mouseMoved", at(-70, 200)], ["mouseReleased", at(-70, 200)]]) {
    await mouse(tab, type, { ...place, ...leftButton });
  }
}

const prelude = (poses) => `${startWith(poses)}; (${listen})()`;

await withChromium([], async (browser) => {
  const tab = await browser.blankTab(prelude(muddle.with(4, {})));
  await tab.visit();
  await hangPebble(tab);
  assert.equal(await tab.read(text("#mismatch")), "168");
  const before = await settledScreenshot(tab);
  await crashGraphics(browser, tab);
  await expectSameLook(tab, before);
  await click(tab, "Undo");
  await tab.until(`${text("#mismatch")} === "150"`, 10);
});

// Whatever is showing looks as it did, and does again after a second crash.
await withChromium([], async (browser) => {
  const tab = await browser.blankTab(prelude(muddle));
  await tab.visit(linkTo("Buoy"));
  await tab.until(shows("Buoy"));
  await click(tab, "Sketchbook");
  const sketchbook = await settledScreenshot(tab);
  await crashGraphics(browser, tab);
  await expectSameLook(tab, sketchbook);

  // These thumbnails are painted while the graphics are away.
  await click(tab, "Close");
  await crashGraphics(browser, tab, () => click(tab, "Sketchbook"));
  await expectSameLook(tab, sketchbook);
});

// A browser may keep some canvases off its GPU, and then loses only the others. A move shows them.
await withChromium([], async (browser) => {
  const tab = await browser.blankTab(`${prelude(muddle)}; window.sparesPage = true`);
  await tab.visit();
  await press(tab, "n");
  const before = await settledScreenshot(tab);
  await crashGraphics(browser, tab);
  for (const key of "np") {
    await press(tab, key);
    await screenshot(tab);
  }
  await expectSameLook(tab, before);
});
