#!/usr/bin/env node
// Drags the built page's knob in Chromium, and lets go where the page can't hear it. A page test's
// mouse always reports that it has come up.
import assert from "node:assert";
import { setTimeout as sleep } from "node:timers/promises";
import { has, playPage, settings, shows } from "./page.mjs";

// These are the browser's bits for the buttons that are down.
const [none, left, right] = [0, 1, 2];

async function letGoUnheard({ send, run, open, strike, resize, addScript, hideAndShow, expectSoon, middleOf }) {
  const mouse = (type, at, buttons, button = buttons & left ? "left" : "none") =>
    send("Input.dispatchMouseEvent", { type, ...at, button, buttons, clickCount: type === "mouseMoved" ? 0 : 1 });
  async function sweep(from, buttons) {
    for (let x = 20; x <= 180; x += 20) await mouse("mouseMoved", { x: from.x + x, y: from.y }, buttons);
    await sleep(300);
  }

  const waysToLetGo = {
    "in another tab": hideAndShow,
    "unheard": async () => {},
    "with the right button down": async (knob) => {
      await mouse("mousePressed", knob, left | right, "right");
      await mouse("mouseReleased", knob, right, "left");
    },
  };
  const waysToMoveOn = {
    "with no button": (knob) => sweep(knob, none),
    "with the right button": (knob) => sweep(knob, right),
    "from a press on a panel": async (knob) => {
      const panel = await middleOf(".hint");
      await mouse("mouseMoved", panel, none);
      await mouse("mousePressed", panel, left);
      await sweep(knob, left);
      await mouse("mouseReleased", knob, none, "left");
    },
  };

  await resize(1280, 1000);

  // The browser's menu would take the mouse.
  await addScript(() => (window.oncontextmenu = () => false));
  for (const [how, letGo] of Object.entries(waysToLetGo)) {
    for (const [then, moveOn] of Object.entries(waysToMoveOn)) {
      await open();
      await expectSoon(`${settings} === '20.0° 70.0%'`);
      const knob = await middleOf(".knob");
      await mouse("mousePressed", knob, left);
      await expectSoon(has(".stage.held"));
      await letGo(knob);
      await strike();
      await moveOn(knob);
      assert.equal(await run(settings), "20.0° 70.0%", `A mouse that let go ${how} and moved ${then} bent the saw`);
      assert(await run(shows("Alive for")), "The note was lost");
      await mouse("mouseMoved", knob, none);
      await mouse("mousePressed", knob, left);
      await sweep(knob, left);
      await expectSoon(shows("No S"));
      await mouse("mouseReleased", knob, none, "left");
    }
  }
}

await playPage([letGoUnheard]);
