#!/usr/bin/env node
// Plays the built page with two fingers, as a phone. A page test can't hear the strike, count its
// clicks, or stand in for a browser that does click for a second finger.
import assert from "node:assert";
import { find, hearsFirstNote, labeled, playPage } from "./page.mjs";

const strike = labeled("Strike");
const bow = labeled("Hold to bow");

async function playWithTwoFingers({ send, run, open, resize, expectSoon, middleOf }) {
  const touch = (type, ...touchPoints) => send("Input.dispatchTouchEvent", { type, touchPoints });
  const fingerOn = async (selector, id) => ({ id, ...(await middleOf(selector)) });
  async function tap(selector, ...held) {
    const finger = await fingerOn(selector, 2);
    await touch("touchStart", ...held, finger);
    await touch("touchEnd", finger);
  }

  await send("Emulation.setTouchEmulationEnabled", { enabled: true, maxTouchPoints: 5 });
  for (const [width, height] of [[844, 390], [390, 844]]) {
    await resize(width, height, { mobile: true });
    await open();
    await tap(".advice");
    await expectSoon("window.audioTime?.() > 0");
    await run(`window.strikes = 0; ${find(strike)}.addEventListener('click', () => strikes++)`);

    const thumb = await fingerOn(".knob", 1);
    await touch("touchStart", thumb);
    await tap(strike, thumb);
    await expectSoon(hearsFirstNote);
    await run(`${find(strike)}.dispatchEvent(new MouseEvent('click', { detail: 1, bubbles: true }))`);
    assert.equal(await run("strikes"), 1, "A browser's own click struck again");

    const moved = { ...thumb, y: thumb.y + 20 };
    await touch("touchMove", moved);
    await expectSoon("hears(755, 900)");
    await tap(strike, moved);
    await touch("touchEnd");
    await expectSoon(`strikes === 2 && !${find(".stage.held")}`);

    // The browser's clicks count again once a finger is alone.
    await tap(strike);
    await expectSoon("strikes === 3");

    const bowing = await fingerOn(bow, 1);
    await touch("touchStart", bowing);
    await tap(strike, bowing);
    await touch("touchEnd");
    await expectSoon(`strikes === 4 && ${find(bow)}.ariaPressed === 'false'`);
  }
}

await playPage([playWithTwoFingers]);
