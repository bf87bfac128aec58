#!/usr/bin/env node
// Records takes in Chromium, and listens to their replays, alone and beside the player's own saw.
import assert from "node:assert";
import { inChromium, url } from "./chromium.mjs";
import { addMeter } from "./meter.mjs";

const shows = (text) => `document.body.innerText.includes('${text}')`;
const button = (label) => `document.querySelector('[aria-label="${label}"]')`;
const offers = (label) => `${button(label)} !== null`;
const takeNote = "loudest(735, 750).decibels";
const ownNote = "loudest(875, 890).decibels";
const silence = "loudest().decibels < -100";

async function play({ send, run, key, press, expectSoon }) {
  const click = (label) => expectSoon(offers(label)).then(() => run(`${button(label)}.click()`));
  const strike = () => press("s", "KeyS");
  const pressRecord = () => press("r", "KeyR");
  const listenFor = async (seconds) => expectSoon(`audioTime() > ${(await run("audioTime()")) + seconds}`);

  await send("Page.enable");
  await send("Page.addScriptToEvaluateOnNewDocument", { source: `(${addMeter})()` });
  await send("Page.navigate", { url });
  await expectSoon(shows("742.2 Hz"));

  // Take 1 is a long F♯5, and Take 2 is one that's lost with the S.
  await pressRecord();
  await expectSoon(offers("Stop recording"));
  await key("keyDown", " ", "Space");
  await expectSoon("hears(739, 746)");
  await listenFor(8);
  await pressRecord();
  await key("keyUp", " ", "Space");
  await pressRecord();
  await strike();
  await listenFor(3);
  await run("slide('curl', 0)");
  await listenFor(3);
  await pressRecord();

  await click("Hear Take 2");
  await expectSoon("hears(739, 746)");
  await expectSoon(shows("No S"));
  await listenFor(0.7);
  assert(await run("loudest(650).decibels < -100"), "A replay's dead note left an echo");

  await run("slide('dip', 340); slide('curl', 700)");
  await expectSoon(shows("881.8 Hz"));
  await click("Play along Take 1");
  await strike();
  await expectSoon(`${takeNote} > -40 && ${ownNote} > -40`);
  await run("slide('curl', 0)");
  await expectSoon(shows("No S"));
  await listenFor(0.7);
  assert(await run(`${takeNote} > -40 && ${ownNote} < -70`), "A clank didn't end just its own saw's note");
  await run("slide('volume', 0)");
  await expectSoon(silence);
  await run("slide('volume', 80)");

  // The last note of a take that has run out rings on.
  await expectSoon(offers("Play along Take 1"));
  await listenFor(0.7);
  assert(await run(`${takeNote} > -60`), "The take's last note was cut off");

  async function hideAndShow() {
    await run("window.changes = 0; document.onvisibilitychange = () => changes++");
    const { targetId } = await send("Target.createTarget", { url: "about:blank" });
    await expectSoon("changes === 1");
    await send("Target.closeTarget", { targetId });
    await send("Page.bringToFront");
    await expectSoon("changes === 2");
  }

  // Escape types nothing, so `press` can't send it.
  const escape = () => send("Input.dispatchKeyEvent", { type: "rawKeyDown", key: "Escape", code: "Escape" });
  for (const stop of [hideAndShow, escape]) {
    await click("Play along Take 1");
    await listenFor(1);
    await expectSoon(`${takeNote} > -40`);
    await stop();
    await expectSoon(offers("Play along Take 1"));
    await listenFor(0.7);
    assert(await run(silence), `The second saw sounded after ${stop.name}`);
  }
}

await inChromium(play);
