#!/usr/bin/env node
// Kills a real Chromium before it has written out its latest saves, and starts it again.
import assert from "node:assert/strict";
import { setTimeout as sleep } from "node:timers/promises";
import { withChromium } from "./support/chromium.mjs";
import { click, holds, linkTo, openSketch, pressAll, shows, text, yourOwn } from "./support/game.mjs";

// Hangs the first three pieces in the middle of the hoop, where each has room for a spot.
async function paintMine(tab) {
  await click(tab, "Sketchbook");
  await click(tab, "Make your own");
  await tab.until(shows("Your draft"));
  await pressAll(tab, "nhnhnh");
  await tab.read(`document.querySelector("[aria-label='Title']").focus()`);
  await tab.send("Input.insertText", { text: "Mine" });
  await click(tab, "Paint it");
  await tab.until(shows("Mine"));
}

// This runs in the page. It keeps IndexedDB busy, which holds up the recovery until it's released.
function holdRecovery() {
  const begin = IDBDatabase.prototype.transaction;
  IDBDatabase.prototype.transaction = function (names, ...rest) {
    const store = begin.call(this, names, "readwrite").objectStore([names].flat()[0]);
    const spin = () => sessionStorage.released || (store.count().onsuccess = spin);
    spin();
    return begin.call(this, names, ...rest);
  };
}

// Chromium writes out a page's first save within 8 seconds, and the next ones a minute later.
async function afterCrash({ paints, fragment, meanwhile }, check) {
  await withChromium([], async (browser) => {
    const before = await browser.blankTab();
    await before.visit();
    await pressAll(before, "nh");
    await sleep(8000);
    await pressAll(before, "nhnh");
    await before.until(holds(3));
    if (paints) await paintMine(before);
    await sleep(3000);
    await browser.killAndRestart();

    const tab = await browser.blankTab(meanwhile && `(${holdRecovery})()`);
    await tab.visit(fragment);
    await meanwhile?.(tab);
    await tab.read("sessionStorage.released = true");
    await sleep(3000);
    await check(tab);
    await openSketch(tab, "First Boat");
    await tab.until(holds(3), 10);
  });
}

async function expectLasting(tab, title) {
  await tab.until(shows(title), 10);
  await tab.reload();
  assert.equal(await tab.read(text(".sketch h2")), title);
}

// These mostly wait, so they run side by side.
const results = await Promise.allSettled([
  afterCrash({ paints: true, fragment: linkTo("Buoy") }, async (tab) => {
    await expectLasting(tab, "Buoy");
    assert.deepEqual(await yourOwn(tab), ["Buoy, 6 pieces", "Mine, ✓ Finished"]);
  }),
  afterCrash({ paints: true }, async (tab) => {
    await expectLasting(tab, "Mine");
    assert.equal(await tab.read(text("#mismatch")), "0");
  }),
  afterCrash({ paints: false, fragment: linkTo("Buoy") }, (tab) => expectLasting(tab, "Buoy")),
  afterCrash({ paints: true, fragment: linkTo("Buoy"), meanwhile: (tab) => pressAll(tab, "nh") }, async (tab) => {
    await expectLasting(tab, "Buoy");
    assert.deepEqual(await yourOwn(tab), ["Buoy, 0 of 4 spots", "Mine, ✓ Finished"]);
  }),
]);

for (const { status, reason } of results) {
  if (status === "rejected") console.error(reason);
}

assert.ok(results.every(({ status }) => status === "fulfilled"));
