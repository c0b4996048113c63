// What the scripts do and look at in the game.
export const hung = (x, y, turn = 0) => ({ place: { x, y }, turn });

// Both are on First Boat's handful. The muddle's mismatch is 168.
export const buoy = [hung(0, 100), {}, {}, {}, hung(0, 50, 3), hung(0, -150, 6)];
export const muddle = [hung(5, 132), {}, hung(-130, -20), hung(0, -200), hung(-70, 200), {}];

// Links that were sent have to go on working, so this is written without the page's help.
export function linkTo(title, poses = buoy, handful = 0) {
  return `#sketch=${Buffer.from(JSON.stringify({ title, handful, poses })).toString("base64url")}`;
}

// Clicks the first button whose label or text begins so.
export async function click(tab, label) {
  const button = `[...document.querySelectorAll("button")].find((it) =>
    (it.ariaLabel ?? it.textContent).startsWith(${JSON.stringify(label)}))`;
  await tab.until(button);
  await tab.read(`${button}.click()`);
}

export async function press(tab, key) {
  await tab.send("Input.dispatchKeyEvent", { type: "keyDown", key, text: key });
  await tab.send("Input.dispatchKeyEvent", { type: "keyUp", key });
}

export async function pressAll(tab, keys) {
  for (const key of keys) await press(tab, key);
}

export const mouse = (tab, type, event) => tab.send("Input.dispatchMouseEvent", { type, ...event });
export const leftButton = { button: "left", clickCount: 1 };

export const boxOf = (tab, selector) =>
  tab.read(`document.querySelector("${selector}").getBoundingClientRect().toJSON()`);

// These three are expressions for a tab to read, or to wait for.
export const text = (selector) => `document.querySelector("${selector}")?.textContent`;
export const shows = (title) => `${text(".sketch h2")} === ${JSON.stringify(title)}`;
export const holds = (count) => `document.querySelector("#window").ariaLabel.includes("holding ${count} of")`;

// Each title under "Your own", with its progress.
export async function yourOwn(tab) {
  await click(tab, "Sketchbook");
  await tab.until(`document.querySelector(".own")`);
  const listed = await tab.read(`[...document.querySelectorAll(".own .plain")].map((it) =>
    it.querySelector("strong").textContent + ", " + it.querySelector("small").textContent)`);
  await click(tab, "Close");
  await tab.until(`!document.querySelector("dialog[open]")`);
  return listed;
}

export async function openSketch(tab, title) {
  await click(tab, "Sketchbook");
  await click(tab, title);
  await tab.until(shows(title));
}

// A prelude that gives a fresh browser this hanging on First Boat, in the earliest form of save.
export function startWith(poses) {
  return `localStorage.suncatcher ??= ${JSON.stringify(JSON.stringify({ hangings: [{ page: 0, poses }] }))}`;
}
