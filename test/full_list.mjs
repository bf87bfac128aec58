#!/usr/bin/env node
// Gives the built page eight of the largest takes, downloads one while it plays, and fills its disk.
import assert from "node:assert";
import { setTimeout as sleep } from "node:timers/promises";
import { url } from "./chromium.mjs";
import { downloaded, offers, playPage, shows, textsOf } from "./page.mjs";

// This runs in the page. It copies the one take that's stored, and gives each copy three minutes of
// a bowed, trembling note that's dragged at 144 frames a second (rules/moves.stet has the form).
async function lengthen() {
  const result = (request) => new Promise((resolve) => (request.onsuccess = () => resolve(request.result)));
  const database = await result(indexedDB.open("stet-files/"));
  const files = () => database.transaction("files", "readwrite").objectStore("files");
  const [stored] = await result(files().getAll());
  const take = await new Response(stored.body).json();
  take.performance.length_ms = 180_000;
  take.performance.moves = Array.from({ length: 180 * 144 }, (_, frame) => {
    const time = Math.floor((frame * 1000) / 144) * 1e8;
    const dip = Math.round(200 + 100 * Math.sin(frame / 100));
    return [time + 2e7 + (dip + 120) * 1e4 + 700, time + 3e7 + 6944 * 16 + 15];
  }).flat();
  await result(files().clear());
  for (let rank = 1; rank <= 8; rank++) {
    const text = new Blob([JSON.stringify({ ...take, name: `Take ${rank}`, rank })]);
    const body = stored.body instanceof Blob ? text : await text.arrayBuffer();
    await result(files().put({ ...stored, key: `takes/${rank}`, body }));
  }
}

function watchFrames() {
  window.longestFrame = 0;
  (function frame(last) {
    requestAnimationFrame((now) => ((longestFrame = Math.max(longestFrame, now - (last ?? now))), frame(now)));
  })();
}

const lengthsAre = (lengths) => `${textsOf(".take-length")}.join(' ') === '${lengths}'`;
const fullLength = (count) => Array(count).fill("3:00").join(" ");

async function useFullList({ run, open, reload, click, press, strike, recordStrike, expectSoon }) {
  await open();
  await recordStrike();
  await sleep(2000);
  await run(`(${lengthen})()`);
  await reload();
  await expectSoon(lengthsAre(fullLength(8)));
  console.log(`Eight takes were listed after ${await run("Math.round(performance.now())")} ms.`);
  await press("1", "Digit1");

  await run(`(${watchFrames})()`);
  const began = Date.now();
  await click("Download Take 8");
  await strike();
  await expectSoon(`${shows("Making the file")} && ${shows("Alive for")}`);
  const seconds = (await downloaded("Take 8.wav")) / 4 / 44_100;
  const stall = await run("Math.round(longestFrame)");
  console.log(`A file of ${seconds.toFixed(1)} s took ${Date.now() - began} ms, and no frame over ${stall} ms.`);
  assert(190 < seconds && seconds < 200);
  await click("Delete Take 8");
  await sleep(2000);
}

// With no room on the disk, a new take costs neither an old one nor a pad. This needs a fresh
// browser, since Chromium remembers how much room it had.
async function useFullDisk({ send, open, reload, press, recordStrike, expectSoon }) {
  await send("Storage.overrideQuotaForOrigin", { origin: new URL(url).origin, quotaSize: 1 });
  await open();
  await expectSoon(lengthsAre(fullLength(7)));
  await recordStrike();
  await expectSoon(shows("Not stored"));
  await press("2", "Digit2");
  await reload();
  await expectSoon(lengthsAre(fullLength(7)));
  for (const pad of [1, 2]) await expectSoon(offers(`Pad ${pad}: F♯5`));
}

await playPage([useFullList], { timeout: 300_000 });
await playPage([useFullDisk]);
