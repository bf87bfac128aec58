#!/usr/bin/env node
// Records takes in Chromium, and listens to their replays, alone and beside the player's own saw.
import assert from "node:assert";
import { hearsFirstNote, isRecording, isSilent, offers, playPage, shows } from "./page.mjs";

const takeNote = "loudest(735, 750).decibels";
const ownNote = "loudest(875, 890).decibels";

// Take 1 is a long F♯5, and Take 2 is one that's lost with the S.
async function recordTwoTakes({ open, key, slide, strike, pressRecord, listenFor, expectSoon }) {
  await open();
  await pressRecord();
  await expectSoon(isRecording);
  await key("keyDown", " ", "Space");
  await expectSoon(hearsFirstNote);
  await listenFor(8);
  await pressRecord();
  await key("keyUp", " ", "Space");

  await pressRecord();
  await strike();
  await listenFor(3);
  await slide({ curl: 0 });
  await listenFor(3);
  await pressRecord();
}

async function replayedDeadNoteLeavesNoEcho({ run, click, listenFor, expectSoon }) {
  await click("Hear Take 2");
  await expectSoon(hearsFirstNote);
  await expectSoon(shows("No S"));
  await listenFor(0.7);
  assert(await run("loudest(650).decibels < -100"), "A replay's dead note left an echo");
}

// This leaves Take 1 running, for the next two checks.
async function clankEndsOnlyItsOwnSawsNote({ run, click, slide, strike, listenFor, expectSoon }) {
  await slide({ dip: 340, curl: 700 });
  await expectSoon(shows("881.8 Hz"));
  await click("Play along Take 1");
  await strike();
  await expectSoon(`${takeNote} > -40 && ${ownNote} > -40`);
  await slide({ curl: 0 });
  await expectSoon(shows("No S"));
  await listenFor(0.7);
  assert(await run(`${takeNote} > -40 && ${ownNote} < -70`), "A clank didn't end just its own saw's note");
}

async function secondSawObeysTheVolume({ slide, expectSoon }) {
  await slide({ volume: 0 });
  await expectSoon(isSilent);
  await slide({ volume: 80 });
}

async function lastNoteRingsOn({ run, listenFor, expectSoon }) {
  await expectSoon(offers("Play along Take 1"));
  await listenFor(0.7);
  assert(await run(`${takeNote} > -60`), "The take's last note was cut off");
}

async function stoppingSilencesTheSecondSaw({ run, click, hideAndShow, pressEscape, listenFor, expectSoon }) {
  for (const stop of [hideAndShow, pressEscape]) {
    await click("Play along Take 1");
    await listenFor(1);
    await expectSoon(`${takeNote} > -40`);
    await stop();
    await expectSoon(offers("Play along Take 1"));
    await listenFor(0.7);
    assert(await run(isSilent), `The second saw sounded after ${stop.name}`);
  }
}

await playPage([
  recordTwoTakes,
  replayedDeadNoteLeavesNoEcho,
  clankEndsOnlyItsOwnSawsNote,
  secondSawObeysTheVolume,
  lastNoteRingsOn,
  stoppingSilencesTheSecondSaw,
]);
