#!/usr/bin/env node
// Follows the longest link in a real Chromium that won't copy, which a page test can't be made to be.
import assert from "node:assert/strict";
import { withChromium } from "./support/chromium.mjs";
import { click, hung, linkTo, shows, text } from "./support/game.mjs";

// All fifteen of The Harbor's pieces, in a ring.
const ring = Array.from({ length: 15 }, (_, i) =>
  hung(Math.round(190 * Math.cos(i * 0.42)), Math.round(190 * Math.sin(i * 0.42)), (7 * i) % 24),
);
const title = "🌊".repeat(40);
const fragment = linkTo(title, ring, 5);

function refuseToCopy() {
  navigator.clipboard.writeText = () => Promise.reject(new DOMException("No", "NotAllowedError"));
  document.execCommand = () => false;
}

await withChromium([], async (browser) => {
  const tab = await browser.privateTab(`(${refuseToCopy})()`);
  await tab.read(`location.hash = "${fragment}"`);
  await tab.until(shows(title));
  await tab.until(`location.hash === ""`);
  assert.equal(await tab.read(text("#matched")), "0 of 15 spots");

  await click(tab, "Sketchbook");
  await click(tab, "Copy link");
  await tab.until(`document.activeElement.ariaLabel === "Address"`);
  assert.equal(await tab.read("getSelection().toString()"), (await tab.read("location.href")) + fragment);
  assert.ok(!(await tab.read("document.body.innerText")).includes("Link copied."));
});
