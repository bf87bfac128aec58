#!/usr/bin/env node
// Records three minutes in real time, at up to 144 frames a second, and hears them back at 15. It
// takes about seven minutes, so run it by hand:
//
//     stet build && SITE=site/tmp/site node slow/long_takes.mjs
import assert from "node:assert";
import { setTimeout as sleep } from "node:timers/promises";
import { inChromium, url } from "../test/chromium.mjs";

// This runs in the page. It sets the frame rate, and notes when the note is struck afresh.
function instrumentPage() {
  window.frameRate = 144;
  window.frameCount = 0;
  let waiting = new Map(), lastId = 0, due = performance.now(), alive = 0;
  window.requestAnimationFrame = (callback) => (waiting.set(++lastId, callback), lastId);
  window.cancelAnimationFrame = (id) => waiting.delete(id);
  (function frame() {
    const callbacks = waiting, now = performance.now();
    waiting = new Map();
    frameCount++;
    window.onFrame?.(now);
    for (const callback of callbacks.values()) callback(now);
    due = Math.max(due + 1000 / frameRate, now);
    setTimeout(frame, due - performance.now());
  })();
  new MutationObserver(() => {
    const seconds = parseFloat(document.querySelector(".alive dd")?.textContent);
    if (seconds < alive) window.struckAt = performance.now();
    alive = seconds;
  }).observe(document, { subtree: true, characterData: true, childList: true });
  window.click = (label) => (document.querySelector(`[aria-label="${label}"]`).click(), performance.now());
  window.settings = () => [...document.querySelectorAll(".figure")].map((it) => it.innerText).join();
  window.drag = () => {
    const stage = document.querySelector(".stage");
    const { x, y } = document.querySelector(".knob").getBoundingClientRect();
    const point = (type, now) => stage.dispatchEvent(new PointerEvent(type, {
      bubbles: true, pointerId: 1, buttons: 1, clientX: x, clientY: y + 40 * Math.sin(now / 700),
    }));
    point("pointerdown", 0);
    window.onFrame = (now) => document.querySelector(".recording") && point("pointermove", now);
  };
}

async function play({ send, run, key, expectSoon }) {
  await send("Page.enable");
  await send("Page.addScriptToEvaluateOnNewDocument", { source: `(${instrumentPage})()` });
  await send("Page.navigate", { url });
  await expectSoon("document.body.innerText.includes('742.2 Hz')");
  await run("[...document.querySelectorAll('button')].find((it) => it.innerText === 'Guide my bow').click()");
  await key("keyDown", " ", "Space");
  await key("keyDown", "w", "KeyW");
  await sleep(1000);
  const began = await run("drag(); frameCount = 0; click('Record')");
  await sleep(170_000);
  const strikeMs = (await run("click('Strike')")) - began;
  console.log(`Recorded at ${Math.round((await run("frameCount")) / 170)} frames a second.`);
  await expectSoon("document.querySelector('.take-length')?.innerText === '3:00'");
  const ending = await run("settings()");

  await sleep(1000);
  await send("Page.reload");
  await expectSoon("document.querySelector('.take-length')?.innerText === '3:00'");
  await run("frameRate = 15");
  const heard = await run("click('Hear Take 1')");
  await sleep(179_000);
  await expectSoon("document.querySelector('.playback') === null");
  const lateMs = (await run("struckAt")) - heard - strikeMs;
  console.log(`The strike came ${Math.round(lateMs)} ms late.`);
  assert(Math.abs(lateMs) < 100);
  assert.equal(await run("settings()"), ending);
}

await inChromium(play, { timeout: 600_000 });
