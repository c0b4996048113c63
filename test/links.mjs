#!/usr/bin/env node
// Follows the longest link in a real Chromium that won't copy, which a page test can't be made to be.
import assert from "node:assert/strict";
import { withChromium } from "./support/chromium.mjs";
import { click, linkTo } from "./support/game.mjs";

// All fifteen of The Harbor's pieces, in a ring.
const picture = {
  title: "🌊".repeat(40),
  handful: 5,
  poses: Array.from({ length: 15 }, (_, i) => ({
    place: { x: Math.round(190 * Math.cos(i * 0.42)), y: Math.round(190 * Math.sin(i * 0.42)) },
    turn: (7 * i) % 24,
  })),
};
const fragment = linkTo(picture.title, picture.poses, picture.handful);

function refuseToCopy() {
  navigator.clipboard.writeText = () => Promise.reject(new DOMException("No", "NotAllowedError"));
  document.execCommand = () => false;
}

await withChromium([], async (browser) => {
  const tab = await browser.privateTab(`(${refuseToCopy})()`);
  await tab.read(`location.hash = "${fragment}"`);
  await tab.until(`document.querySelector(".sketch h2").textContent === "${picture.title}"`);
  await tab.until(`location.hash === ""`);
  assert.equal(await tab.read(`document.querySelector("#matched").textContent`), "0 of 15 spots");

  await click(tab, "Sketchbook");
  await click(tab, "Copy link");
  await tab.until(`document.activeElement.ariaLabel === "Address"`);
  assert.equal(await tab.read("getSelection().toString()"), (await tab.read("location.href")) + fragment);
  assert.ok(!(await tab.read("document.body.innerText")).includes("Link copied."));
});
