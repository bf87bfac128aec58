#!/usr/bin/env node
// Plays the built page in Chromium, and listens to what reaches the speakers. A page test can't hear
// the audio thread, so this is what checks that the note that's shown is the one that sounds.
import assert from "node:assert";
import { spawn, spawnSync } from "node:child_process";
import { once } from "node:events";
import fs from "node:fs";
import http from "node:http";
import os from "node:os";
import path from "node:path";
import { setTimeout as sleep } from "node:timers/promises";

const patienceMs = 30_000;

// This runs in the page, and puts a meter on whatever is connected to the speakers.
function addMeter() {
  const connect = AudioNode.prototype.connect;
  AudioNode.prototype.connect = function (target) {
    const meter = new AnalyserNode(this.context, { fftSize: 16384, smoothingTimeConstant: 0 });
    if (target === this.context.destination) connect.call(this, meter);
    window.audioTime = () => meter.context.currentTime;
    window.loudest = (fromHertz = 0) => {
      const bins = new Float32Array(meter.frequencyBinCount);
      meter.getFloatFrequencyData(bins);
      bins.fill(-Infinity, 0, (fromHertz * meter.fftSize) / meter.context.sampleRate);
      const decibels = Math.max(...bins);
      return { decibels, hertz: (bins.indexOf(decibels) * meter.context.sampleRate) / meter.fftSize };
    };
    return connect.call(this, target);
  };
  window.hears = (low, high) => {
    const { decibels, hertz } = loudest();
    return decibels > -50 && low < hertz && hertz < high;
  };
  window.slide = (id, value) =>
    Object.assign(document.getElementById(id), { value }).dispatchEvent(new Event("input", { bubbles: true }));
}

function serveSite(request, response) {
  const file = path.join(process.env.SITE, request.url === "/" ? "index.html" : request.url);
  if (!fs.existsSync(file)) return response.writeHead(404).end();
  response.setHeader("content-type", file.endsWith(".html") ? "text/html" : "text/javascript");
  response.end(fs.readFileSync(file));
}

// Opens a tab, and returns a function that sends it a DevTools command.
async function openTab(browser) {
  const waiting = [];
  let unread = "";
  browser.stdio[4].on("data", (bytes) => {
    const messages = (unread + bytes).split("\0");
    unread = messages.pop();
    for (const { id, result } of messages.map((text) => JSON.parse(text))) waiting[id - 1]?.(result);
  });
  const send = (method, params, sessionId) =>
    new Promise((resolve) =>
      browser.stdio[3].write(JSON.stringify({ id: waiting.push(resolve), method, params, sessionId }) + "\0"));
  const { targetId } = await send("Target.createTarget", { url: "about:blank" });
  const { sessionId } = await send("Target.attachToTarget", { targetId, flatten: true });
  return (method, params) => send(method, params, sessionId);
}

async function play(send, url) {
  const run = async (expression) => (await send("Runtime.evaluate", { expression }))?.result.value;
  const key = (type, key, code) => send("Input.dispatchKeyEvent", { type, key, code, text: key });
  const strike = () => key("keyDown", "s", "KeyS").then(() => key("keyUp", "s", "KeyS"));
  async function expectSoon(expression, step = () => {}) {
    for (const start = Date.now(); !(await run(expression)); await sleep(150)) {
      if (Date.now() - start > patienceMs) {
        assert.fail(`This never came true: ${expression}. The page shows: ${await run("document.body.innerText")}`);
      }
      await step();
    }
  }
  const listenFor = async (seconds) => expectSoon(`audioTime() > ${(await run("audioTime()")) + seconds}`);

  await send("Page.enable");
  await send("Page.addScriptToEvaluateOnNewDocument", { source: `(${addMeter})()` });
  await send("Page.navigate", { url });
  await expectSoon("document.body.innerText.includes('742.2 Hz')");
  await key("keyDown", " ", "Space");
  await expectSoon("hears(739, 746)");
  await key("keyUp", " ", "Space");

  await strike();
  await run("slide('dip', 305); slide('curl', 450)");
  await expectSoon("document.body.innerText.includes('943.5 Hz') && hears(940, 947)");

  // The echo of a note that died with the S mustn't come back with it. This goes by the audio's own
  // clock, since an echo would fade by itself if it were waited for.
  await strike();
  await listenFor(0.5);
  await run("slide('curl', 0)");
  await expectSoon("document.body.innerText.includes('No S')");
  await run("slide('curl', 700)");
  await expectSoon("!document.body.innerText.includes('No S')");
  await listenFor(0.7);
  assert(await run("loudest(650).decibels < -100"), "A dead note's echo came back");

  await run("slide('curl', 0)");
  await key("keyDown", " ", "Space");
  await expectSoon("loudest().decibels < -100");
  await expectSoon("hears(100, 250)", strike);
}

const chromium = [process.env.CHROME_PATH, process.env.CHROME, "chromium", "google-chrome"]
  .find((name) => name && spawnSync(name, ["--version"]).status === 0);
assert(chromium, "Chromium wasn't found, so set CHROME_PATH");

const server = http.createServer(serveSite).listen(0, "127.0.0.1");
await once(server, "listening");
const profile = fs.mkdtempSync(path.join(os.tmpdir(), "singing-saw-"));
const flags = ["--headless", "--mute-audio", "--remote-debugging-pipe", `--user-data-dir=${profile}`];
if (process.getuid?.() === 0) flags.push("--no-sandbox");
const browser = spawn(chromium, flags, { stdio: ["ignore", "ignore", "ignore", "pipe", "pipe"], timeout: 4 * patienceMs });
const closed = once(browser, "close").then(() => server.close());
const send = await openTab(browser);
try {
  await play(send, `http://127.0.0.1:${server.address().port}/`);
} finally {
  send("Browser.close");
  await closed;
  fs.rmSync(profile, { recursive: true, force: true, maxRetries: 10 });
}
