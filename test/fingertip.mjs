#!/usr/bin/env node
// A browser may hand a wide fingertip's press to any control under it. The drag still has to take
// the one that shows at the fingertip's middle.
import assert from "node:assert/strict";
import { planOf, withTab } from "./lib/chromium.mjs";

// These are spots on each knob and picture, with the grip that shows there.
function spots() {
  return [...document.querySelectorAll(".knob, .picture")].flatMap((part) => {
    const box = part.getBoundingClientRect();
    return [[0, 0], [-6, -5], [6, -5], [0, 7]].map(([right, down]) => {
      const x = Math.round(box.x + box.width / 2 + right);
      const y = Math.round(box.y + box.height / 2 + down);
      return { x, y, seen: [...document.querySelectorAll(".grip")].indexOf(document.elementFromPoint(x, y).closest(".grip")) };
    });
  });
}

await withTab(async (tab) => {
  const touch = (type, ...touchPoints) => tab.send("Input.dispatchTouchEvent", { type, touchPoints });
  await tab.show(planOf([[300, 25, 30], [60, 2, 9], [30, 1, 8], [45, 3, 11], [15, 1, 7]], 15), 375);

  const missed = [];
  for (const { x, y, seen } of await tab.run(spots)) {
    await touch("touchStart", { x, y, radiusX: 16, radiusY: 16 });
    await touch("touchMove", { x: x + 20, y: y + 14 });
    await tab.drawn();
    const held = await tab.run(() => [...document.querySelectorAll(".grip")].findIndex((it) => it.matches(".held")));
    if (held !== seen) missed.push({ x, y, seen, held });
    await touch("touchCancel");
    await tab.drawn();
  }

  assert.deepEqual(missed, []);
});
