// Serves the built page, and lets a script drive it in Chromium.
import assert from "node:assert";
import { spawn, spawnSync } from "node:child_process";
import { once } from "node:events";
import fs from "node:fs";
import http from "node:http";
import os from "node:os";
import path from "node:path";
import { setTimeout as sleep } from "node:timers/promises";

const patienceMs = 30_000;

// While there's a fault, it's given each response in place of the site.
export const connection = { fault: null };

function serveSite(request, response) {
  if (connection.fault) return connection.fault(response);
  const file = path.join(process.env.SITE, request.url === "/" ? "index.html" : request.url);
  if (!fs.existsSync(file)) return response.writeHead(404).end();
  response.setHeader("content-type", file.endsWith(".html") ? "text/html" : "text/javascript");
  response.end(fs.readFileSync(file));
}

// Opens a tab, and returns a function that sends it a DevTools command.
async function openTab(browser) {
  const waiting = [];
  let unread = "";
  browser.stdio[4].on("data", (bytes) => {
    const messages = (unread + bytes).split("\0");
    unread = messages.pop();
    for (const { id, result } of messages.map((text) => JSON.parse(text))) waiting[id - 1]?.(result);
  });
  const send = (method, params, sessionId) =>
    new Promise((resolve) =>
      browser.stdio[3].write(JSON.stringify({ id: waiting.push(resolve), method, params, sessionId }) + "\0"));
  const { targetId } = await send("Target.createTarget", { url: "about:blank" });
  const { sessionId } = await send("Target.attachToTarget", { targetId, flatten: true });
  return (method, params) => send(method, params, sessionId);
}

function controlsOf(send) {
  const run = async (expression) => (await send("Runtime.evaluate", { expression, awaitPromise: true }))?.result.value;
  const key = (type, key, code) => send("Input.dispatchKeyEvent", { type, key, code, text: key });
  const press = (name, code) => key("keyDown", name, code).then(() => key("keyUp", name, code));
  async function expectSoon(expression, step = () => {}) {
    for (const start = Date.now(); !(await run(expression)); await sleep(150)) {
      if (Date.now() - start > patienceMs) {
        assert.fail(`This never came true: ${expression}. The page shows: ${await run("document.body.innerText")}`);
      }
      await step();
    }
  }
  async function middleOf(selector) {
    const box = JSON.parse(await run(`JSON.stringify(document.querySelector('${selector}').getBoundingClientRect())`));
    return { x: box.x + box.width / 2, y: box.y + box.height / 2 };
  }
  const resize = (width, height, { mobile = false } = {}) =>
    send("Emulation.setDeviceMetricsOverride", { width, height, deviceScaleFactor: 1, mobile });

  // Runs the function in each page that's opened from now on, before the page's own code.
  async function addScript(script) {
    await send("Page.enable");
    await send("Page.addScriptToEvaluateOnNewDocument", { source: `(${script})()` });
  }
  async function hideAndShow() {
    await run("window.changes = 0; document.onvisibilitychange = () => changes++");
    const { targetId } = await send("Target.createTarget", { url: "about:blank" });
    await expectSoon("changes === 1");
    await send("Target.closeTarget", { targetId });
    await send("Page.bringToFront");
    await expectSoon("changes === 2");
  }
  return { send, run, key, press, expectSoon, middleOf, resize, addScript, hideAndShow };
}

const chromium = [process.env.CHROME_PATH, process.env.CHROME, "chromium", "google-chrome"]
  .find((name) => name && spawnSync(name, ["--version"]).status === 0);
assert(chromium, "Chromium wasn't found, so set CHROME_PATH");

const server = http.createServer(serveSite).listen(0, "127.0.0.1");
await once(server, "listening");
server.unref();
export const url = `http://127.0.0.1:${server.address().port}/`;

export const profile = fs.mkdtempSync(path.join(os.tmpdir(), "singing-saw-"));
process.on("exit", () => fs.rmSync(profile, { recursive: true, force: true, maxRetries: 10 }));

// Starts the browser, gives `steps` the controls of a blank tab, and then closes it, or with
// `crashes`, kills its process group. A later call in the same script finds what it left on the disk.
export async function inChromium(steps, { crashes = false, timeout = 4 * patienceMs } = {}) {
  const flags = ["--headless", "--mute-audio", "--remote-debugging-pipe", `--user-data-dir=${profile}`];
  if (process.getuid?.() === 0) flags.push("--no-sandbox");
  const stdio = ["ignore", "ignore", "ignore", "pipe", "pipe"];
  const browser = spawn(chromium, flags, { stdio, detached: crashes, timeout });
  const closed = once(browser, "close");
  const send = await openTab(browser);
  try {
    await steps(controlsOf(send));
  } finally {
    if (crashes) process.kill(-browser.pid, "SIGKILL");
    else send("Browser.close");
    await closed;
  }
}
