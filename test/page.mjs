// Ways for the scripts to play the built page, and to read it back.
import assert from "node:assert";
import fs from "node:fs";
import path from "node:path";
import { setTimeout as sleep } from "node:timers/promises";
import { inChromium, profile, url } from "./chromium.mjs";
import { addMeter } from "./meter.mjs";

// These are expressions, for `run` and `expectSoon`.
export const find = (selector) => `document.querySelector(${JSON.stringify(selector)})`;
export const has = (selector) => `${find(selector)} !== null`;
export const textsOf = (selector) =>
  `[...document.querySelectorAll(${JSON.stringify(selector)})].map((it) => it.innerText)`;
export const shows = (text) => `document.body.innerText.includes(${JSON.stringify(text)})`;
export const labeled = (label) => `[aria-label="${label}"]`;
export const offers = (label) => has(labeled(label));
export const isHeld = (label) => `${find(labeled(label))}.ariaPressed === 'true'`;
export const isRecording = offers("Stop recording");
export const settings = `${textsOf(".figure")}.join(' ')`;
export const hasSound = "window.audioTime !== undefined";
export const hearsFirstNote = `${hasSound} && hears(739, 746)`;
export const isSilent = "loudest().decibels < -100";

// This runs in the page.
function setSliders(values) {
  for (const [id, value] of Object.entries(values)) {
    Object.assign(document.getElementById(id), { value }).dispatchEvent(new Event("input", { bubbles: true }));
  }
}

function controlsOf({ send, run, press, expectSoon }) {
  const strike = () => press("s", "KeyS");
  const pressRecord = () => press("r", "KeyR");

  // Escape types nothing, so `press` can't send it.
  const pressEscape = () => send("Input.dispatchKeyEvent", { type: "rawKeyDown", key: "Escape", code: "Escape" });

  // Sets them all in one frame, as in `slide({ dip: 305, curl: 450 })`.
  const slide = (values) => run(`(${setSliders})(${JSON.stringify(values)})`);

  // This goes by the audio's own clock.
  const listenFor = async (seconds) => expectSoon(`audioTime() > ${(await run("audioTime()")) + seconds}`);

  async function load(method, params) {
    await run("window.isOld = true");
    await send(method, params);
    await expectSoon(`!window.isOld && ${shows("742.2 Hz")}`);
  }
  const open = () => load("Page.navigate", { url });

  // The wait lets the page finish storing.
  const reload = () => sleep(1000).then(() => load("Page.reload"));

  async function click(label) {
    await expectSoon(offers(label));
    await run(`${find(labeled(label))}.click()`);
  }
  async function recordStrike() {
    await pressRecord();
    await expectSoon(isRecording);
    await strike();
    await pressRecord();
  }
  return { open, reload, click, slide, strike, pressRecord, pressEscape, recordStrike, listenFor };
}

// Waits for a download, and returns its size in bytes.
export async function downloaded(name) {
  const file = path.join(profile, name);
  for (const start = Date.now(); !fs.existsSync(file); await sleep(200)) {
    assert(Date.now() - start < 120_000, `${name} never came`);
  }
  return fs.statSync(file).size;
}

// Runs the checks in turn, in one tab, which is blank until one of them calls `open`. It has the
// controls above and those of chromium.mjs, and the page has the meter.
export function playPage(checks, options) {
  return inChromium(async (tab) => {
    await tab.addScript(addMeter);
    await tab.send("Page.setDownloadBehavior", { behavior: "allow", downloadPath: profile });
    for (const check of checks) await check({ ...tab, ...controlsOf(tab) });
  }, options);
}
