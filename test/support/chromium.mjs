// Serves the built site, and drives a real Chromium by its DevTools protocol.
import { spawn } from "node:child_process";
import { once } from "node:events";
import { mkdtemp, readFile, rm } from "node:fs/promises";
import { createServer } from "node:http";
import { tmpdir } from "node:os";
import { extname, join } from "node:path";
import { setTimeout as sleep } from "node:timers/promises";

const types = { ".html": "text/html", ".js": "text/javascript", ".svg": "image/svg+xml" };

async function serve(request, response) {
  const path = join(process.env.SITE, request.url === "/" ? "index.html" : request.url);
  const body = await readFile(path).catch(() => null);
  response.writeHead(body ? 200 : 404, { "content-type": types[extname(path)] ?? "text/plain" });
  response.end(body);
}

// Returns a function that sends one command, and waits for its result.
function connect(browser) {
  const waiting = [];
  let unread = "";
  browser.stdio[4].setEncoding("utf8").on("data", (text) => {
    const messages = (unread + text).split("\0");
    unread = messages.pop();
    for (const { id, result, error } of messages.map((message) => JSON.parse(message))) {
      if (error) waiting[id].reject(new Error(error.message));
      else waiting[id]?.resolve(result);
    }
  });
  browser.on("exit", () => waiting.forEach(({ reject }) => reject(new Error("Chromium quit"))));

  return (method, params, sessionId) =>
    new Promise((resolve, reject) => {
      const id = waiting.push({ resolve, reject }) - 1;
      browser.stdio[3].write(JSON.stringify({ id, method, params, sessionId }) + "\0");
    });
}

// The tab is blank until it visits a page. `prelude` runs before each page does.
async function blankTab(command, site, prelude, context) {
  const { targetId } = await command("Target.createTarget", { url: "about:blank", newWindow: true, ...context });
  const { sessionId } = await command("Target.attachToTarget", { targetId, flatten: true });
  const send = (method, params) => command(method, params, sessionId);

  async function read(expression) {
    const reply = await send("Runtime.evaluate", { expression, returnByValue: true, awaitPromise: true });
    if (reply.exceptionDetails) throw new Error(reply.result.description);
    return reply.result.value;
  }

  async function until(condition, seconds = 60) {
    const deadline = Date.now() + 1000 * seconds;
    while (!(await read(`Boolean(${condition})`))) {
      if (Date.now() > deadline) throw new Error(`This never came true: ${condition}`);
      await sleep(50);
    }
  }

  async function load(method, params) {
    await read("window.isOld = true");
    await send(method, params);

    // Chromium drops a question that reaches the old page just as it goes. That can happen only once.
    const untilLoaded = () => until(`!window.isOld && document.querySelector("#window")`);
    await untilLoaded().catch((error) => (/navigated/.test(error.message) ? untilLoaded() : Promise.reject(error)));

    // Chromium drops any input that comes before it has shown a frame.
    await send("Page.captureScreenshot");
  }

  await send("Page.enable");
  await send("Page.addScriptToEvaluateOnNewDocument", { source: prelude });
  return {
    send,
    read,
    until,
    visit: (fragment = "") => load("Page.navigate", { url: site + fragment }),
    reload: () => load("Page.reload"),
    close: () => command("Target.closeTarget", { targetId }),
  };
}

// It leads a group of its own, so that one signal reaches all its processes.
function launch(profile, flags) {
  const child = spawn(
    process.env.CHROME_PATH ?? process.env.CHROME ?? "chromium",
    [
      "--headless",
      "--remote-debugging-pipe",
      "--disable-background-networking",
      "--mute-audio",
      "--window-size=1280,900",
      `--user-data-dir=${profile}`,
      ...(process.env.STET_NO_BROWSER_SANDBOX === "1" ? ["--no-sandbox"] : []),
      ...flags,
    ],
    { stdio: ["ignore", "ignore", "ignore", "pipe", "pipe"], timeout: 300_000, detached: true },
  );
  const exit = once(child, "exit");
  async function kill() {
    if (child.exitCode === null && child.signalCode === null) process.kill(-child.pid, "SIGKILL");
    await exit;
  }

  return { command: connect(child), kill };
}

// Calls `steps` with a fresh browser.
export async function withChromium(flags, steps) {
  const server = createServer(serve).listen(0, "127.0.0.1");
  await once(server, "listening");
  const site = `http://127.0.0.1:${server.address().port}/`;
  const profile = await mkdtemp(join(tmpdir(), "suncatcher-"));
  let running = launch(profile, flags);

  const browser = {
    command: (method, params) => running.command(method, params),

    // These tabs share the browser's storage.
    blankTab: (prelude = "") => blankTab(running.command, site, prelude),

    // This one has its own, shows the game, and has never been clicked.
    async privateTab(prelude = "") {
      const context = await running.command("Target.createBrowserContext");
      const tab = await blankTab(running.command, site, prelude, context);
      await tab.visit();
      return tab;
    },

    async killAndRestart() {
      await running.kill();
      running = launch(profile, flags);
    },
  };

  try {
    await steps(browser);
  } finally {
    await running.kill();
    server.close();
    await rm(profile, { recursive: true, force: true, maxRetries: 10 });
  }
}
