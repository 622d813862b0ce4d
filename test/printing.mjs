#!/usr/bin/env node
// The browser's own Print has each caption and each row of the slate whole, with nothing over it.
import assert from "node:assert/strict";
import { planOf, withTab } from "./lib/chromium.mjs";
import { pagesOf } from "./lib/pdf.mjs";

// Paper is in inches.
const a4 = [8.27, 11.69], letter = [8.5, 11];

const wall = planOf([[120, 8, 24], [180, 15, 7]], 120);
const stairs = planOf([20, 18, 16, 14, 12, 10, 8, 6].map((depth) => [60, 2, depth]), 60);

const overlap = (a, b) => a.left + 1 < b.right && b.left + 1 < a.right && a.bottom < b.top && b.bottom < a.top;
const squeezed = (text) => text.replaceAll(/\s/g, "");

const overprints = (page) => page.flatMap(
  (piece, index) => page.slice(0, index).filter((it) => overlap(it, piece)).map((it) => `${piece.text} / ${it.text}`),
);

async function print(tab, [paperWidth, paperHeight]) {
  const { data } = await tab.send("Page.printToPDF", { paperWidth, paperHeight });
  return pagesOf(Buffer.from(data, "base64"));
}

function fromTheSlateOn(pages) {
  const isHeading = (piece) => piece.text === "Dive slate";
  const [first, ...rest] = pages.slice(pages.findIndex((page) => page.some(isHeading)));
  const heading = first.find(isHeading);
  return [first.filter((it) => it.bottom <= heading.bottom), ...rest];
}

const cells = (tab, selector) => tab.run(
  (rows) => [...document.querySelectorAll(rows)].map((row) => [...row.cells].map((it) => it.innerText)),
  `.slate ${selector} tr`,
);

async function check(tab, paper) {
  const pages = fromTheSlateOn(await print(tab, paper));
  assert.deepEqual({ paper, overprinted: pages.flatMap(overprints) }, { paper, overprinted: [] });

  // On narrow paper a row is a card, with the headings among its figures.
  const [headings] = await cells(tab, "thead");
  const heading = RegExp(headings.map(squeezed).join("|"), "g");
  const texts = pages.map((page) => squeezed(page.map((it) => it.text).join("")).replaceAll(heading, ""));
  const broken = (await cells(tab, "tbody")).filter((row) => texts.filter((it) => it.includes(squeezed(row.join("")))).length !== 1);
  assert.deepEqual({ paper, broken }, { paper, broken: [] });
}

await withTab(async (tab) => {
  // These captions are apart in a wide window, and have to be placed again for the paper.
  await tab.show(planOf([[180, 4, 24], [60, 3, 24], [120, 20, 9]], 120), 1400);
  const [chart] = await print(tab, a4);
  const captions = chart.filter((it) => / min (at|available)/.test(it.text));
  assert.deepEqual([captions.length, overprints(captions)], [6, []]);

  await tab.show(wall, 1280);
  assert.deepEqual((await cells(tab, "tbody")).at(-1), ["Wreck", "7 m", "13:00", "28:00", "44 bar", "43 bar", "44 bar", "43 bar"]);
  await check(tab, a4);

  await tab.show(stairs, 1280);
  assert.deepEqual((await cells(tab, "tbody")).at(-1), ["Jellyfish", "6 m", "22:00", "24:00", "43 bar", "42 bar", "43 bar", "42 bar"]);
  await check(tab, letter);

  // Sheets of many heights put the break in each row, and above and below the table. They're as
  // wide as A5, as A4, and as A4 on its side, each of which lays the page out differently.
  for (const width of [5.83, 8.27, 11.69]) {
    for (let height = 6; height <= 12; height += 0.25) await check(tab, [width, height]);
  }
});
