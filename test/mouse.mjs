#!/usr/bin/env node
// Only the left button drags, and a drag is given up when the window loses the focus.
import assert from "node:assert/strict";
import { withTab } from "./lib/chromium.mjs";

const knob = ".subject-clownfish .knob";
const ctrl = 2;

const shown = () => ({
  stay: document.querySelector("[aria-label='Stay with Clownfish']").value,
  heading: document.querySelector(".verdict h2").innerText,
  canUndo: !document.querySelector(".toolbar button").disabled,
});

const untouched = { stay: "14", heading: "Turn back by 40:00", canUndo: false };

await withTab(async (tab) => {
  await tab.show(null, 1280);

  // A first visit's chart shows 55 minutes.
  const from = await tab.middleOf(knob);
  const width = await tab.run(() => document.querySelector("#sea").clientWidth);
  const to = { x: from.x - 7 * width / 55, y: from.y };

  async function pull(how) {
    await tab.mouse("mousePressed", from, how);
    await tab.mouse("mouseMoved", to, how);
  }

  for (const how of [{ button: "right" }, { modifiers: ctrl }]) {
    await pull(how);
    assert.deepEqual(await tab.run(shown), untouched);
    await tab.mouse("mouseReleased", to, how);
    assert.deepEqual(await tab.run(shown), untouched);
  }

  await pull();
  assert.deepEqual(await tab.run(shown), { stay: "7", heading: "The reserve holds all the way", canUndo: false });
  await tab.run(() => window.dispatchEvent(new FocusEvent("blur")));
  await tab.drawn();
  assert.deepEqual(await tab.run(shown), untouched);
  await tab.mouse("mouseReleased", to);
  assert.deepEqual(await tab.run(shown), untouched);
});
