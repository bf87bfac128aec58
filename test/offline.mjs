#!/usr/bin/env node
// Cuts the built page's connection before its sound or its file maker has loaded, and tries them
// again once it's back.
import assert from "node:assert";
import { connection } from "./chromium.mjs";
import { downloaded, find, hasSound, hearsFirstNote, isRecording, playPage, shows } from "./page.mjs";

const warning = `(${find("header .warning")}?.innerText ?? '')`;

const drop = (response) => response.destroy();
const faults = [
  drop,
  (response) => response.writeHead(503).end(),
  (response) => response.writeHead(200, { "content-type": "text/html" }).end("<p>Sign in to this network"),
  (response) => setTimeout(drop, 500, response),
];

// This runs in the page. It keeps each AudioContext, and the loudest level that has been heard.
function addSpies() {
  window.contexts = [];
  window.AudioContext = new Proxy(AudioContext, {
    construct: (real, options) => contexts[contexts.push(new real(...options)) - 1],
  });
  window.peak = -Infinity;
  setInterval(() => (peak = Math.max(peak, window.loudest?.().decibels ?? -Infinity)), 30);
}

async function setUp({ resize, addScript }) {
  await resize(1280, 800);
  await addScript(addSpies);
}

// A bowed note holds its level, so this doesn't depend on when it's measured.
async function loudness({ run, key, listenFor, expectSoon }) {
  await key("keyDown", " ", "Space");
  await expectSoon(hearsFirstNote);
  await listenFor(2);
  const decibels = await run("loudest().decibels");
  await key("keyUp", " ", "Space");
  return decibels;
}

async function soundComesBackAsLoud(tab) {
  const { run, open, strike, pressRecord, expectSoon } = tab;
  await open();
  const fresh = await loudness(tab);

  await open();
  connection.fault = drop;
  await strike();
  await expectSoon(`${warning} !== ''`);
  assert.match(await run(warning), /^The sound couldn't be loaded\./);
  assert.doesNotMatch(await run(warning), /https/);
  await pressRecord();
  await expectSoon(isRecording);
  connection.fault = null;
  await expectSoon(hearsFirstNote, strike);
  assert.equal(await run(warning), "");
  assert(Math.abs((await loudness(tab)) - fresh) < 1, "It isn't as loud as on a fresh page");
  assert(await run(isRecording), "The recording was lost");
}

// None of these plays the saw.
const gestures = {
  key: ({ press }) => press("x", "KeyX"),
  async click({ send, middleOf }) {
    for (const type of ["mousePressed", "mouseReleased"]) {
      await send("Input.dispatchMouseEvent", { type, ...(await middleOf(".advice")), button: "left", clickCount: 1 });
    }
  },
  async touch({ send, middleOf }) {
    await send("Input.dispatchTouchEvent", { type: "touchStart", touchPoints: [await middleOf(".advice")] });
    await send("Input.dispatchTouchEvent", { type: "touchEnd", touchPoints: [] });
  },
  async "key in the help"({ run, press, expectSoon }) {
    await run(`if (!${find("dialog")}) ${find("aside > button")}.click()`);
    await expectSoon(`${find("dialog")}?.open`);
    await press("x", "KeyX");
  },
};

// That's so however the load fails, and however often. What was missed isn't heard late.
async function anyGestureTriesAgain(tab) {
  const { run, open, slide, strike, listenFor, expectSoon } = tab;
  for (const [name, gesture] of Object.entries(gestures)) {
    await open();
    await slide({ curl: 0 });
    await expectSoon(shows("No S"));
    connection.fault = drop;
    await strike();
    for (const fault of [...faults, null]) {
      await expectSoon(`${warning} !== '' && contexts.every((it) => it.state === 'closed')`);
      assert.match(await run(warning), /^The sound couldn't be loaded\./);
      const tries = await run("contexts.length");
      connection.fault = fault;
      await gesture(tab);
      assert((await run("contexts.length")) > tries, `A ${name} didn't try again`);
    }
    await expectSoon(`${hasSound} && ${warning} === ''`);
    await listenFor(0.7);
    assert(await run("peak < -100"), "An old clank was heard");
    assert.equal(await run("contexts.filter((it) => it.state !== 'closed').length"), 1);
    await run(`${find("dialog button")}?.click()`);
    await slide({ curl: 700 });
    await expectSoon(hearsFirstNote, strike);
  }
}

// A file is made by a worker, whose script is loaded at the first download.
async function downloadCanBeTriedAgain({ run, open, click, recordStrike, expectSoon }) {
  await open();
  await recordStrike();
  await expectSoon(hasSound);
  connection.fault = drop;
  await click("Download Take 1");
  await expectSoon(shows("The file for Take 1 couldn't be made. Try again."));
  assert(await run(`!${shows("Making the file")}`), "It still says that it's making the file");
  connection.fault = null;
  await click("Download Take 1");
  await downloaded("Take 1.wav");
}

// Without https, a browser has no worklets.
async function browserWithNoSoundIsTold({ run, open, strike, expectSoon }) {
  for (const lack of ["delete AudioContext", "delete AudioWorkletNode; delete BaseAudioContext.prototype.audioWorklet"]) {
    await open();
    await run(lack);
    await strike();
    await expectSoon(`${warning} !== ''`);
    assert.equal(await run(warning), "The sound couldn't start. It needs https and a recent browser.");
  }
}

await playPage([setUp, soundComesBackAsLoud, anyGestureTriesAgain, downloadCanBeTriedAgain, browserWithNoSoundIsTold]);
