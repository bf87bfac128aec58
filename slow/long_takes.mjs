#!/usr/bin/env node
// Records three minutes in real time, at up to 144 frames a second, and hears them back at 15. It
// takes about seven minutes, so run it by hand:
//
//     stet build && SITE=site/tmp/site node slow/long_takes.mjs
import assert from "node:assert";
import { setTimeout as sleep } from "node:timers/promises";
import { playPage, settings } from "../test/page.mjs";

// This runs in the page. It sets the frame rate, and notes when the note is struck afresh.
function instrumentPage() {
  window.frameRate = 144;
  window.frameCount = 0;
  let waiting = new Map(), lastId = 0, due = performance.now(), alive = 0;
  window.requestAnimationFrame = (callback) => (waiting.set(++lastId, callback), lastId);
  window.cancelAnimationFrame = (id) => waiting.delete(id);
  (function frame() {
    const callbacks = waiting, now = performance.now();
    waiting = new Map();
    frameCount++;
    window.onFrame?.(now);
    for (const callback of callbacks.values()) callback(now);
    due = Math.max(due + 1000 / frameRate, now);
    setTimeout(frame, due - performance.now());
  })();
  new MutationObserver(() => {
    const seconds = parseFloat(document.querySelector(".alive dd")?.textContent);
    if (seconds < alive) window.struckAt = performance.now();
    alive = seconds;
  }).observe(document, { subtree: true, characterData: true, childList: true });
  window.timedClick = (label) => (document.querySelector(`[aria-label="${label}"]`).click(), performance.now());
  window.drag = () => {
    const stage = document.querySelector(".stage");
    const { x, y } = document.querySelector(".knob").getBoundingClientRect();
    const point = (type, now) => stage.dispatchEvent(new PointerEvent(type, {
      bubbles: true, pointerId: 1, buttons: 1, clientX: x, clientY: y + 40 * Math.sin(now / 700),
    }));
    point("pointerdown", 0);

    // The recording ends at the first frame after three minutes, and a move in that gap isn't in the take.
    const end = performance.now() + 179_950;
    window.onFrame = (now) => now < end && point("pointermove", now);
  };
}

async function recordAndHear({ run, open, reload, addScript, key, expectSoon }) {
  await addScript(instrumentPage);
  await open();
  await run("[...document.querySelectorAll('button')].find((it) => it.innerText === 'Guide my bow').click()");
  await key("keyDown", " ", "Space");
  await key("keyDown", "w", "KeyW");
  await sleep(1000);
  const began = await run("drag(); frameCount = 0; timedClick('Record')");
  await sleep(170_000);
  const strikeMs = (await run("timedClick('Strike')")) - began;
  console.log(`Recorded at ${Math.round((await run("frameCount")) / 170)} frames a second.`);
  await expectSoon("document.querySelector('.take-length')?.innerText === '3:00'");
  const ending = await run(settings);

  await reload();
  await expectSoon("document.querySelector('.take-length')?.innerText === '3:00'");
  await run("frameRate = 15");
  const heard = await run("timedClick('Hear Take 1')");
  await sleep(179_000);
  await expectSoon("document.querySelector('.playback') === null");
  const lateMs = (await run("struckAt")) - heard - strikeMs;
  console.log(`The strike came ${Math.round(lateMs)} ms late.`);
  assert(Math.abs(lateMs) < 100);
  assert.equal(await run(settings), ending);
}

await playPage([recordAndHear], { timeout: 600_000 });
