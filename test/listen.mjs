#!/usr/bin/env node
// Plays the built page in Chromium, and listens to what reaches the speakers. A page test can't hear
// the audio thread, so this is what checks that the note that's shown is the one that sounds.
import assert from "node:assert";
import { hearsFirstNote, isSilent, playPage, shows } from "./page.mjs";

async function bowedNoteObeysTheVolume({ open, key, slide, expectSoon }) {
  await open();
  await key("keyDown", " ", "Space");
  await expectSoon(hearsFirstNote);
  await slide({ volume: 0 });
  await expectSoon(isSilent);
  await slide({ volume: 80 });
  await expectSoon(hearsFirstNote);
  await key("keyUp", " ", "Space");
}

async function struckNoteBends({ strike, slide, expectSoon }) {
  await strike();
  await slide({ dip: 305, curl: 450 });
  await expectSoon(`${shows("943.5 Hz")} && hears(940, 947)`);
}

// This goes by the audio's own clock, since an echo would fade by itself if it were waited for.
async function deadNoteLeavesNoEcho({ run, strike, slide, listenFor, expectSoon }) {
  await strike();
  await listenFor(0.5);
  await slide({ curl: 0 });
  await expectSoon(shows("No S"));
  await slide({ curl: 700 });
  await expectSoon(`!${shows("No S")}`);
  await listenFor(0.7);
  assert(await run("loudest(650).decibels < -100"), "A dead note's echo came back");
}

async function hiddenTabLeavesNoEcho({ run, strike, hideAndShow, listenFor }) {
  await strike();
  await listenFor(0.5);
  await hideAndShow();
  await listenFor(0.7);
  assert(await run(isSilent), "A note outlasted a hidden tab");
}

async function archOnlyClanks({ key, strike, slide, expectSoon }) {
  await slide({ curl: 0 });
  await key("keyDown", " ", "Space");
  await expectSoon(isSilent);
  await expectSoon("hears(100, 250)", strike);
}

await playPage([bowedNoteObeysTheVolume, struckNoteBends, deadNoteLeavesNoEcho, hiddenTabLeavesNoEcho, archOnlyClanks]);
