#!/usr/bin/env node
// Kills Chromium soon after the pads were changed, and checks that they come back as they were left.
import { setTimeout as sleep } from "node:timers/promises";
import { inChromium, url } from "./chromium.mjs";

const padsAre = (notes) =>
  `[...document.querySelectorAll('.pad span')].slice(0, 3).map((pad) => pad.innerText).join() === '${notes}'`;

async function changePads({ send, run, press, expectSoon }) {
  await send("Page.navigate", { url });
  await expectSoon(padsAre("Save,Save,Save"));
  await press("1", "Digit1");
  await press("2", "Digit2");

  // Chromium first writes its local storage after five seconds, and then not for a minute.
  await sleep(7000);
  await press("3", "Digit3");
  await run(`document.querySelector('[aria-label="Clear pad 1"]').click()`);
  await expectSoon(padsAre("Save,F♯5,F♯5"));
  await sleep(5000);
}

async function findPads({ send, expectSoon }) {
  await send("Page.navigate", { url });
  await expectSoon(padsAre("Save,F♯5,F♯5"));
}

await inChromium(changePads, { crashes: true });
await inChromium(findPads);
