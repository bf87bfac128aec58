#!/usr/bin/env node
// Kills Chromium soon after the pads were changed, and checks that they come back as they were left.
import { setTimeout as sleep } from "node:timers/promises";
import { playPage, textsOf } from "./page.mjs";

const padsAre = (notes) => `${textsOf(".pad span")}.slice(0, 3).join() === '${notes}'`;

async function changePads({ open, click, press, expectSoon }) {
  await open();
  await expectSoon(padsAre("Save,Save,Save"));
  await press("1", "Digit1");
  await press("2", "Digit2");

  // Chromium first writes its local storage after five seconds, and then not for a minute.
  await sleep(7000);
  await press("3", "Digit3");
  await click("Clear pad 1");
  await expectSoon(padsAre("Save,F♯5,F♯5"));
  await sleep(5000);
}

async function findPads({ open, expectSoon }) {
  await open();
  await expectSoon(padsAre("Save,F♯5,F♯5"));
}

await playPage([changePads], { crashes: true });
await playPage([findPads]);
