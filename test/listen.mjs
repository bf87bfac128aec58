#!/usr/bin/env node
// Plays the built page in Chromium, and listens to what reaches the speakers. A page test can't hear
// the audio thread, so this is what checks that the note that's shown is the one that sounds.
import assert from "node:assert";
import { inChromium, url } from "./chromium.mjs";
import { addMeter } from "./meter.mjs";

async function play({ send, run, key, press, expectSoon }) {
  const strike = () => press("s", "KeyS");
  const listenFor = async (seconds) => expectSoon(`audioTime() > ${(await run("audioTime()")) + seconds}`);

  await send("Page.enable");
  await send("Page.addScriptToEvaluateOnNewDocument", { source: `(${addMeter})()` });
  await send("Page.navigate", { url });
  await expectSoon("document.body.innerText.includes('742.2 Hz')");
  await key("keyDown", " ", "Space");
  await expectSoon("hears(739, 746)");
  await run("slide('volume', 0)");
  await expectSoon("loudest().decibels < -100");
  await run("slide('volume', 80)");
  await expectSoon("hears(739, 746)");
  await key("keyUp", " ", "Space");

  await strike();
  await run("slide('dip', 305); slide('curl', 450)");
  await expectSoon("document.body.innerText.includes('943.5 Hz') && hears(940, 947)");

  // The echo of a note that died with the S mustn't come back with it. This goes by the audio's own
  // clock, since an echo would fade by itself if it were waited for.
  await strike();
  await listenFor(0.5);
  await run("slide('curl', 0)");
  await expectSoon("document.body.innerText.includes('No S')");
  await run("slide('curl', 700)");
  await expectSoon("!document.body.innerText.includes('No S')");
  await listenFor(0.7);
  assert(await run("loudest(650).decibels < -100"), "A dead note's echo came back");

  // Nor may a note or its echo outlast a look at another tab, however short.
  await strike();
  await listenFor(0.5);
  await run("window.changes = 0; addEventListener('visibilitychange', () => changes++)");
  const { targetId } = await send("Target.createTarget", { url: "about:blank" });
  await expectSoon("changes === 1");
  await send("Target.closeTarget", { targetId });
  await send("Page.bringToFront");
  await expectSoon("changes === 2");
  await listenFor(0.7);
  assert(await run("loudest().decibels < -100"), "A note outlasted a hidden tab");

  await run("slide('curl', 0)");
  await key("keyDown", " ", "Space");
  await expectSoon("loudest().decibels < -100");
  await expectSoon("hears(100, 250)", strike);
}

await inChromium(play);
