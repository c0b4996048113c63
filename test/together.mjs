#!/usr/bin/env node
// Opens links in several tabs at once. A real Chromium's tabs each see a save a moment late, which a
// page test's never do.
import assert from "node:assert/strict";
import { setTimeout as sleep } from "node:timers/promises";
import { withChromium } from "./support/chromium.mjs";
import { holds, linkTo, muddle, openSketch, shows, startWith, text, yourOwn } from "./support/game.mjs";

async function openTogether(titles, millisecondsApart) {
  await withChromium([], async (browser) => {
    const first = await browser.blankTab(startWith(muddle));
    await first.visit();
    const tabs = await Promise.all(titles.map(() => browser.blankTab()));
    await Promise.all(
      tabs.map((tab, i) => sleep(i * millisecondsApart).then(() => tab.visit(linkTo(titles[i])))),
    );

    // This gives a tab that has lost its sketch the time to find out.
    await sleep(1000);
    for (const [i, tab] of tabs.entries()) {
      await tab.until(`${shows(titles[i])} && ${holds(0)}`, 10);
    }

    const listed = [...new Set(titles)].map((title) => `${title}, 6 pieces`);
    assert.deepEqual((await yourOwn(first)).sort(), listed);
    await first.reload();
    assert.deepEqual((await yourOwn(first)).sort(), listed);
    await openSketch(first, "First Boat");
    assert.equal(await first.read(text("#mismatch")), "168");
  });
}

await openTogether(["L0", "L1", "L2", "L3", "L4"], 0);
await openTogether(["L0", "L1"], 30);
await openTogether(["L0", "L0"], 0);
