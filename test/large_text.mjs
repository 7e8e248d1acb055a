#!/usr/bin/env node
// The buttons and fields, on zoomed phones and with large text.
import assert from "node:assert/strict"
import { withBrowser } from "./chromium.mjs"
import { findFaults } from "./controls.mjs"

await withBrowser(async openTab => {
  const tab = await openTab()

  // Each is a width, a height and a text size.
  for (const size of [[360, 640, 24], [412, 900, 32], [240, 560, 16], [360, 640, 16]]) {
    await tab.resize(...size)
    assert.deepEqual([size, await tab.run(findFaults, ".lift :is(button, input)")], [size, []])
    await tab.click(".lift > button:nth-of-type(1)")
    assert.deepEqual(await tab.texts(".flag b"), ["Step 1,000,000,000,000 "])
    await tab.click(".lift > button:nth-of-type(4)")
    assert.deepEqual(await tab.texts("[data-step='1'] .step-number"), ["1"])
  }
})
