// What the scripts do and look at in the game.
const hung = (x, y, turn = 0) => ({ place: { x, y }, turn });

// Both are on First Boat's handful. The muddle's mismatch is 168.
export const buoy = [hung(0, 100), {}, {}, {}, hung(0, 50, 3), hung(0, -150, 6)];
export const muddle = [hung(5, 132), {}, hung(-130, -20), hung(0, -200), hung(-70, 200), {}];

// Links that were sent have to go on working, so this is written without the page's help.
export function linkTo(title, poses = buoy, handful = 0) {
  return `#sketch=${Buffer.from(JSON.stringify({ title, handful, poses })).toString("base64url")}`;
}

// Clicks the first button whose label or text begins so.
export async function click(tab, label) {
  const button = `[...document.querySelectorAll("button")].find((it) =>
    (it.ariaLabel ?? it.textContent).startsWith(${JSON.stringify(label)}))`;
  await tab.until(button);
  await tab.read(`${button}.click()`);
}

export async function press(tab, key) {
  await tab.send("Input.dispatchKeyEvent", { type: "keyDown", key, text: key });
  await tab.send("Input.dispatchKeyEvent", { type: "keyUp", key });
}
