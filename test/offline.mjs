#!/usr/bin/env node
// Cuts the built page's connection before its sound has loaded, and listens once it's back.
import assert from "node:assert";
import fs from "node:fs";
import path from "node:path";
import { connection, inChromium, profile, url } from "./chromium.mjs";
import { addMeter } from "./meter.mjs";

const warning = "(document.querySelector('header .warning')?.innerText ?? '')";
const isRecording = `document.querySelector('[aria-label="Stop recording"]') !== null`;

const faults = [
  (response) => response.destroy(),
  (response) => response.writeHead(503).end(),
  (response) => response.writeHead(200, { "content-type": "text/html" }).end("<p>Sign in to this network"),
  (response) => setTimeout(() => response.destroy(), 500),
];

// This runs in the page. It keeps each AudioContext, and the loudest level that has been heard.
function addSpies() {
  window.contexts = [];
  window.AudioContext = new Proxy(AudioContext, {
    construct: (real, options) => contexts[contexts.push(new real(...options)) - 1],
  });
  window.peak = -Infinity;
  setInterval(() => (peak = Math.max(peak, window.loudest?.().decibels ?? -Infinity)), 30);
}

async function play({ send, run, key, press, expectSoon, middleOf }) {
  const strike = () => press("s", "KeyS");
  const listenFor = async (seconds) => expectSoon(`audioTime() > ${(await run("audioTime()")) + seconds}`);
  async function open() {
    await send("Page.navigate", { url });
    await expectSoon("!window.audioTime && document.body.innerText.includes('742.2 Hz')");
  }

  // A bowed note holds its level, so this doesn't depend on when it's measured.
  async function loudness() {
    await key("keyDown", " ", "Space");
    await expectSoon("window.audioTime && hears(739, 746)");
    await listenFor(2);
    const decibels = await run("loudest().decibels");
    await key("keyUp", " ", "Space");
    return decibels;
  }

  await send("Emulation.setDeviceMetricsOverride", { width: 1280, height: 800, deviceScaleFactor: 1, mobile: false });
  await send("Page.enable");
  await send("Page.addScriptToEvaluateOnNewDocument", { source: `(${addMeter})()` });
  await send("Page.addScriptToEvaluateOnNewDocument", { source: `(${addSpies})()` });
  await open();
  const fresh = await loudness();

  await open();
  connection.fault = faults[0];
  await strike();
  await expectSoon(`${warning} !== ''`);
  assert.match(await run(warning), /^The sound couldn't be loaded\./);
  assert.doesNotMatch(await run(warning), /https/);
  await press("r", "KeyR");
  await expectSoon(isRecording);
  connection.fault = null;
  await expectSoon("window.audioTime && hears(739, 746)", strike);
  assert.equal(await run(warning), "");
  assert(Math.abs((await loudness()) - fresh) < 1, "It isn't as loud as on a fresh page");
  assert(await run(isRecording), "The recording was lost");

  // None of these plays the saw.
  const gestures = {
    key: () => press("x", "KeyX"),
    async click() {
      for (const type of ["mousePressed", "mouseReleased"]) {
        await send("Input.dispatchMouseEvent", { type, ...(await middleOf(".advice")), button: "left", clickCount: 1 });
      }
    },
    async touch() {
      await send("Input.dispatchTouchEvent", { type: "touchStart", touchPoints: [await middleOf(".advice")] });
      await send("Input.dispatchTouchEvent", { type: "touchEnd", touchPoints: [] });
    },
    async "key in the help"() {
      await run("if (!document.querySelector('dialog')) document.querySelector('aside > button').click()");
      await expectSoon("document.querySelector('dialog')?.open");
      await press("x", "KeyX");
    },
  };

  // However the load fails, and however often, any gesture tries again. What was missed isn't heard late.
  for (const [name, gesture] of Object.entries(gestures)) {
    await open();
    await run("slide('curl', 0)");
    await expectSoon("document.body.innerText.includes('No S')");
    connection.fault = faults[0];
    await strike();
    for (const fault of [...faults, null]) {
      await expectSoon(`${warning} !== '' && contexts.every((it) => it.state === 'closed')`);
      assert.match(await run(warning), /^The sound couldn't be loaded\./);
      const tries = await run("contexts.length");
      connection.fault = fault;
      await gesture();
      assert((await run("contexts.length")) > tries, `A ${name} didn't try again`);
    }
    await expectSoon(`window.audioTime && ${warning} === ''`);
    await listenFor(0.7);
    assert(await run("peak < -100"), "An old clank was heard");
    assert.equal(await run("contexts.filter((it) => it.state !== 'closed').length"), 1);
    await run("document.querySelector('dialog button')?.click(); slide('curl', 700)");
    await expectSoon("hears(739, 746)", strike);
  }

  // A file is made by a worker, whose script is loaded at the first download.
  const download = () => run(`document.querySelector('[aria-label="Download Take 1"]').click()`);
  await send("Page.setDownloadBehavior", { behavior: "allow", downloadPath: profile });
  await open();
  await press("r", "KeyR");
  await expectSoon(isRecording);
  await strike();
  await press("r", "KeyR");
  await expectSoon("window.audioTime && document.querySelector('.take-name') !== null");
  connection.fault = faults[0];
  await download();
  await expectSoon(`document.body.innerText.includes("The file for Take 1 couldn't be made. Try again.")`);
  assert(await run("!document.body.innerText.includes('Making the file')"), "It still says that it's making the file");
  connection.fault = null;
  await download();
  for (const start = Date.now(); !fs.existsSync(path.join(profile, "Take 1.wav")); await listenFor(0.2)) {
    assert(Date.now() - start < 30_000, "The file never came");
  }

  // Without https, a browser has no worklets.
  for (const lack of ["delete AudioContext", "delete AudioWorkletNode; delete BaseAudioContext.prototype.audioWorklet"]) {
    await open();
    await run(lack);
    await strike();
    await expectSoon(`${warning} !== ''`);
    assert.equal(await run(warning), "The sound couldn't start. It needs https and a recent browser.");
  }
}

await inChromium(play);
