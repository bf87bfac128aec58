#!/usr/bin/env node
// Plays the built page in Chromium from Russian and French keyboards. A page test's keys are always
// in their US places, so this is what checks a key whose place and letter differ.
import assert from "node:assert";
import { setTimeout as sleep } from "node:timers/promises";
import { inChromium, url } from "./chromium.mjs";

const shows = (text) => `document.body.innerText.includes('${text}')`;
const isHeld = (label) => `document.querySelector('[aria-label="${label}"]').ariaPressed === 'true'`;

async function play({ send, run, key, press, expectSoon }) {
  const slide = (id, value) =>
    run(`Object.assign(document.getElementById('${id}'), { value: ${value} })
      .dispatchEvent(new Event('input', { bubbles: true }))`);

  await send("Page.navigate", { url });
  await expectSoon(shows("742.2 Hz"));
  await press("ы", "KeyS");
  await expectSoon(shows("Alive for"));

  for (const [typed, place] of [["ф", "KeyA"], ["a", "KeyQ"]]) {
    await key("keyDown", typed, place);
    await expectSoon(isHeld("To heel"));
    await key("keyUp", typed, place);
    await expectSoon(`!(${isHeld("To heel")})`);
  }

  await key("keyDown", "q", "KeyA");
  await sleep(500);
  assert.equal(await run(isHeld("To heel")), false, "Q slid the bow");
  await key("keyUp", "q", "KeyA");

  await slide("dip", 300);
  await slide("curl", 800);
  await press("1", "Numpad1");
  await expectSoon(shows("G♯5 −14"));

  // The second is "1" as a French keyboard types it, and the third is Shift and 1 on a US one.
  const shift = 8;
  for (const [typed, modifiers] of [["&", 0], ["1", shift], ["!", shift]]) {
    await slide("dip", 200);
    await slide("curl", 700);
    await expectSoon(`${shows("20.0°")} && ${shows("70.0%")}`);
    await send("Input.dispatchKeyEvent", { type: "keyDown", key: typed, code: "Digit1", modifiers });
    await expectSoon(`${shows("30.0°")} && ${shows("80.0%")}`);
  }

  await send("Page.navigate", { url });
  await expectSoon(`${shows("742.2 Hz")} && !${shows("Alive for")}`);
  await send("Input.dispatchKeyEvent", { type: "keyDown", key: "Ы", code: "KeyS", modifiers: shift });
  await expectSoon(shows("Alive for"));
}

await inChromium(play);
