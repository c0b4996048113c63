// Serves the built site, and drives a real Chromium by its DevTools protocol.
import { spawn } from "node:child_process";
import { once } from "node:events";
import { mkdtemp, readFile, rm } from "node:fs/promises";
import { createServer } from "node:http";
import { tmpdir } from "node:os";
import { extname, join } from "node:path";
import { setTimeout as sleep } from "node:timers/promises";

const types = { ".html": "text/html", ".js": "text/javascript", ".svg": "image/svg+xml" };

async function serve(request, response) {
  const path = join(process.env.SITE, request.url === "/" ? "index.html" : request.url);
  const body = await readFile(path).catch(() => null);
  response.writeHead(body ? 200 : 404, { "content-type": types[extname(path)] ?? "text/plain" });
  response.end(body);
}

// Returns a function that sends one command, and waits for its result.
function connect(browser) {
  const waiting = [];
  let unread = "";
  browser.stdio[4].setEncoding("utf8").on("data", (text) => {
    const messages = (unread + text).split("\0");
    unread = messages.pop();
    for (const { id, result, error } of messages.map((message) => JSON.parse(message))) {
      if (error) waiting[id].reject(new Error(error.message));
      else waiting[id]?.resolve(result);
    }
  });
  browser.on("exit", () => waiting.forEach(({ reject }) => reject(new Error("Chromium quit"))));

  return (method, params, sessionId) =>
    new Promise((resolve, reject) => {
      const id = waiting.push({ resolve, reject }) - 1;
      browser.stdio[3].write(JSON.stringify({ id, method, params, sessionId }) + "\0");
    });
}

// Each tab has its own storage, and has never been clicked. `prelude` runs before the page does.
async function openTab(command, url, prelude) {
  const context = await command("Target.createBrowserContext");
  const { targetId } = await command("Target.createTarget", { url: "about:blank", ...context });
  const { sessionId } = await command("Target.attachToTarget", { targetId, flatten: true });
  const send = (method, params) => command(method, params, sessionId);

  async function read(expression) {
    const reply = await send("Runtime.evaluate", { expression, returnByValue: true });
    if (reply.exceptionDetails) throw new Error(reply.result.description);
    return reply.result.value;
  }

  async function until(condition) {
    const deadline = Date.now() + 60_000;
    while (!(await read(`Boolean(${condition})`))) {
      if (Date.now() > deadline) throw new Error(`This never came true: ${condition}`);
      await sleep(50);
    }
  }

  await send("Page.enable");
  await send("Page.addScriptToEvaluateOnNewDocument", { source: prelude });
  await send("Page.navigate", { url });
  await until(`document.querySelector("#window")`);

  // Chromium drops any input that comes before it has shown a frame.
  await send("Page.captureScreenshot");
  return { send, read, until, close: () => command("Target.disposeBrowserContext", context) };
}

// Calls `steps` with a function that opens a tab.
export async function withChromium(flags, steps) {
  const server = createServer(serve).listen(0, "127.0.0.1");
  await once(server, "listening");
  const profile = await mkdtemp(join(tmpdir(), "suncatcher-"));
  const browser = spawn(
    process.env.CHROME_PATH ?? process.env.CHROME ?? "chromium",
    [
      "--headless",
      "--remote-debugging-pipe",
      "--disable-background-networking",
      "--mute-audio",
      "--window-size=1280,900",
      `--user-data-dir=${profile}`,
      ...(process.env.STET_NO_BROWSER_SANDBOX === "1" ? ["--no-sandbox"] : []),
      ...flags,
    ],
    { stdio: ["ignore", "ignore", "ignore", "pipe", "pipe"], timeout: 300_000 },
  );
  const exit = once(browser, "exit");
  const command = connect(browser);
  try {
    await steps((prelude) => openTab(command, `http://127.0.0.1:${server.address().port}/`, prelude));
  } finally {
    browser.kill();
    await exit;
    server.close();
    await rm(profile, { recursive: true, force: true, maxRetries: 10 });
  }
}
