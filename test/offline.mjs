#!/usr/bin/env node
// Cuts the built page's connection before its sound has loaded, and listens once it's back.
import assert from "node:assert";
import { connection, inChromium, url } from "./chromium.mjs";
import { addMeter } from "./meter.mjs";

const warning = "(document.querySelector('header .warning')?.innerText ?? '')";
const isRecording = `document.querySelector('[aria-label="Stop recording"]') !== null`;

async function play({ send, run, key, press, expectSoon }) {
  const strike = () => press("s", "KeyS");
  const listenFor = async (seconds) => expectSoon(`audioTime() > ${(await run("audioTime()")) + seconds}`);
  async function open() {
    await send("Page.navigate", { url });
    await expectSoon("!window.audioTime && document.body.innerText.includes('742.2 Hz')");
  }

  // A bowed note holds its level, so this doesn't depend on when it's measured.
  async function loudness() {
    await key("keyDown", " ", "Space");
    await expectSoon("window.audioTime && hears(739, 746)");
    await listenFor(2);
    const decibels = await run("loudest().decibels");
    await key("keyUp", " ", "Space");
    return decibels;
  }

  await send("Page.enable");
  await send("Page.addScriptToEvaluateOnNewDocument", { source: `(${addMeter})()` });
  await open();
  const fresh = await loudness();

  await open();
  connection.fault = (response) => response.destroy();
  await strike();
  await expectSoon(`${warning} !== ''`);
  assert.match(await run(warning), /^The sound couldn't be loaded\./);
  assert.doesNotMatch(await run(warning), /https/);
  await press("r", "KeyR");
  await expectSoon(isRecording);
  connection.fault = null;
  await expectSoon("window.audioTime && hears(739, 746)", strike);
  assert.equal(await run(warning), "");
  assert(Math.abs((await loudness()) - fresh) < 1, "It isn't as loud as on a fresh page");
  assert(await run(isRecording), "The recording was lost");
}

await inChromium(play);
