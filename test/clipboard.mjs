#!/usr/bin/env node
// "Copy link" says so if the browser refuses it the clipboard.
import assert from "node:assert/strict";
import { withTab } from "./lib/chromium.mjs";

await withTab(async (tab) => {
  await tab.show(null, 1280);
  await tab.run(() => {
    navigator.clipboard.writeText = () => Promise.reject(new DOMException("Refused", "NotAllowedError"));
  });

  const copyLink = await tab.middleOf(".toolbar > button:last-child");
  await tab.mouse("mousePressed", copyLink);
  await tab.mouse("mouseReleased", copyLink);
  const words = await tab.run(() => document.body.innerText);
  assert.match(words, /This browser wouldn't copy the link\./);
  assert.doesNotMatch(words, /on your clipboard/);
});
