#!/usr/bin/env node
// Plays the built page in Chromium from other countries' keyboards. A page test's keys are always
// in their US places, so this is what checks a key whose place and letter differ.
import assert from "node:assert";
import { setTimeout as sleep } from "node:timers/promises";
import { isHeld, playPage, shows } from "./page.mjs";

const shift = 8;

// What each layout types in these places, without Shift and then with it. A dash is nothing at all.
const places = ["KeyS", "KeyE", "KeyR", "KeyW", "KeyA", "KeyD"];
const layouts = {
  "US": ["serwad", "SERWAD"],
  "US with Caps Lock": ["SERWAD", "serwad"],
  "French": ["serzqd", "SERZQD"],
  "Dvorak": ["o.p,ae", "O>P<AE"],
  "German Dvorak": ["o.p,ai", "O:P;AI"],
  "Russian": ["ыукцфв", "ЫУКЦФВ"],
  "Hindi": ["\u0947\u093e\u0940\u0948\u094b\u094d", "एआईऐओअ"],
  "Thai": ["ห\u0e33พไฟก", 'ฆฎฑ"ฤฏ'],
  "Lao": ["ຫ\u0eb3ພໄ\u0eb1ກ", ";\u0eb3_໐\u0eb1."],
  "Arabic": ["\u0633\u062b\u0642\u0635\u0634\u064a", "\u064d\u064f\u064c\u064b\u0650]"],
  "a Mac's Arabic": ["\u0633\u062b\u0642\u0635\u0634\u064a", "«\u0650\u064d\u064b»\u0649"],
  "Uyghur": ["\u0633\u06d0\u0631\u06cb\u06be\u062f", "-----\u0698"],
};

// All that a key can change, for as long as it's down.
const state = `JSON.stringify([
  ${shows("Alive for")},
  ${shows("21.5°")},
  [...document.querySelectorAll('.keys :is([aria-pressed=true], .recording)')].map((it) => it.ariaLabel),
])`;

async function lettersGoByWhatTheyTypeOrByPlace({ run, open, key, press, expectSoon }) {
  await open();
  await press("ы", "KeyS");
  await expectSoon(shows("Alive for"));

  for (const [typed, place] of [["ф", "KeyA"], ["a", "KeyQ"]]) {
    await key("keyDown", typed, place);
    await expectSoon(isHeld("To heel"));
    await key("keyUp", typed, place);
    await expectSoon(`!(${isHeld("To heel")})`);
  }

  await key("keyDown", "q", "KeyA");
  await sleep(500);
  assert.equal(await run(isHeld("To heel")), false, "Q slid the bow");
  await key("keyUp", "q", "KeyA");
}

async function digitsPressTheirPads({ send, slide, press, expectSoon }) {
  await slide({ dip: 300, curl: 800 });
  await press("1", "Numpad1");
  await expectSoon(shows("G♯5 −14"));

  // The second is "1" as a French keyboard types it, and the third is Shift and 1 on a US one.
  for (const [typed, modifiers] of [["&", 0], ["1", shift], ["!", shift]]) {
    await slide({ dip: 200, curl: 700 });
    await expectSoon(`${shows("20.0°")} && ${shows("70.0%")}`);
    await send("Input.dispatchKeyEvent", { type: "keyDown", key: typed, code: "Digit1", modifiers });
    await expectSoon(`${shows("30.0°")} && ${shows("80.0%")}`);
  }
}

async function shiftChangesNoLetter({ send, run, slide, pressEscape }) {
  const drawn = () => run("new Promise((resolve) => requestAnimationFrame(() => setTimeout(resolve)))");

  // Undoes what the last key did, and returns what this one does. A change of saw ends the note.
  async function effectOf(typed, code, modifiers) {
    await pressEscape();
    await run("for (const saw of [0, 1]) document.querySelectorAll('.saws button')[saw].click()");
    await slide({ dip: 215, curl: 700 });
    const name = typed === "-" ? "Unidentified" : typed;
    await send("Input.dispatchKeyEvent", { type: "rawKeyDown", key: name, code, modifiers });
    await drawn();
    const effect = await run(state);
    await send("Input.dispatchKeyEvent", { type: "keyUp", key: name, code, modifiers });
    return effect;
  }

  const effects = new Set();
  for (const [layout, [plain, shifted]] of Object.entries(layouts)) {
    for (const [i, place] of places.entries()) {
      const effect = await effectOf(plain[i], place, 0);
      assert.equal(await effectOf(shifted[i], place, shift), effect, `Shift changes what ${place} does on ${layout}`);
      effects.add(effect);
    }
  }

  assert.equal(effects.size, places.length + 1, "Each key has an effect of its own, and some have none");
}

await playPage([lettersGoByWhatTheyTypeOrByPlace, digitsPressTheirPads, shiftChangesNoLetter]);
