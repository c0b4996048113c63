#!/usr/bin/env node
// Follows the longest link in a real Chromium that won't copy, which a page test can't be made to be.
import assert from "node:assert/strict";
import { withChromium } from "./support/chromium.mjs";

// All fifteen of The Harbor's pieces, in a ring. Links that were sent have to go on working, so this
// one is written without the page's help.
const picture = {
  title: "🌊".repeat(40),
  handful: 5,
  poses: Array.from({ length: 15 }, (_, i) => ({
    place: { x: Math.round(190 * Math.cos(i * 0.42)), y: Math.round(190 * Math.sin(i * 0.42)) },
    turn: (7 * i) % 24,
  })),
};
const fragment = `#sketch=${Buffer.from(JSON.stringify(picture)).toString("base64url")}`;

function refuseToCopy() {
  navigator.clipboard.writeText = () => Promise.reject(new DOMException("No", "NotAllowedError"));
  document.execCommand = () => false;
}

async function click(tab, label) {
  const button = `document.querySelector("[aria-label^='${label}']")`;
  await tab.until(button);
  await tab.read(`${button}.click()`);
}

await withChromium([], async (openTab) => {
  const tab = await openTab(`(${refuseToCopy})()`);
  await tab.read(`location.hash = "${fragment}"`);
  await tab.until(`document.querySelector(".sketch h2").textContent === "${picture.title}"`);
  await tab.until(`location.hash === ""`);
  assert.equal(await tab.read(`document.querySelector("#matched").textContent`), "0 of 15 spots");

  await click(tab, "Sketchbook");
  await click(tab, "Copy link");
  await tab.until(`document.activeElement.ariaLabel === "Address"`);
  assert.equal(await tab.read("getSelection().toString()"), (await tab.read("location.href")) + fragment);
  assert.ok(!(await tab.read("document.body.innerText")).includes("Link copied."));
});
