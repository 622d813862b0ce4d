#!/usr/bin/env node
// A browser may hand a wide fingertip's press to any control under it. The drag still has to take
// the one that shows at the fingertip's middle.
import assert from "node:assert/strict";
import { planOf, withTab } from "./lib/chromium.mjs";

// These are spots on each knob and picture, with the grip that shows there.
function spots() {
  return [...document.querySelectorAll(".knob, .picture")].flatMap((part) => {
    const box = part.getBoundingClientRect();
    return [[0, 0], [-6, -6], [6, -6], [-6, 6], [6, 6]].map(([right, down]) => {
      const x = Math.round(box.x + box.width / 2 + right);
      const y = Math.round(box.y + box.height / 2 + down);
      return { x, y, seen: [...document.querySelectorAll(".grip")].indexOf(document.elementFromPoint(x, y).closest(".grip")) };
    });
  });
}

await withTab(async (tab) => {
  const touch = (type, ...touchPoints) => tab.send("Input.dispatchTouchEvent", { type, touchPoints });
  await tab.show(planOf([[300, 25, 30], [68, 2, 10], [94, 1, 8], [52, 3, 9], [52, 4, 10]], 15), 375);

  const missed = [];
  for (const { x, y, seen } of await tab.run(spots)) {
    await touch("touchStart", { x, y, radiusX: 16, radiusY: 16 });
    await touch("touchMove", { x: x + 20, y: y + 14 });
    await tab.drawn();
    const held = await tab.run(() => [...document.querySelectorAll(".grip")].findIndex((it) => it.matches(".held")));
    if (held !== seen) missed.push({ x, y, seen, held });
    await touch("touchCancel");
    await tab.drawn();

    // The picture that was held is larger for a moment, and may cover the next spot.
    await tab.run(() => Promise.all(document.querySelector("#sea").getAnimations({ subtree: true })
      .filter((it) => it instanceof CSSTransition).map((it) => it.finished)));
  }

  assert.deepEqual(missed, []);
});
