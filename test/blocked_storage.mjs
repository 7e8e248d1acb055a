#!/usr/bin/env node
// What the page says in a browser that refuses it storage.
import assert from "node:assert/strict"
import { withBrowser } from "./chromium.mjs"

const bestWarning = "This browser couldn't save your best."
const puzzleWarning = "This browser couldn't save the puzzle. Copy its link to keep it."

function blockStorage() {
  const refuse = () => {
    throw new DOMException("Access is denied for this document.", "SecurityError")
  }
  for (const method of ["getItem", "setItem", "removeItem", "key"]) Storage.prototype[method] = refuse
  for (const area of ["localStorage", "sessionStorage"]) Object.defineProperty(window, area, { get: refuse })
}

async function expectWarning(tab, warning) {
  assert.deepEqual(await tab.texts(".toast > span"), [warning])
  await tab.click(".toast button")
}

async function expectListed(tab, selector, score) {
  await tab.click(".masthead button")
  assert.deepEqual(await tab.texts(`${selector} .score`), [score])
  await tab.click("dialog header button")
}

await withBrowser(async openTab => {
  for (const isBlockedAtFirst of [true, false]) {
    const tab = await openTab(isBlockedAtFirst && blockStorage)
    await tab.makePuzzle("Evens", "1qg")
    if (isBlockedAtFirst) await expectWarning(tab, puzzleWarning)
    else await tab.run(blockStorage)

    await tab.type("1qg")
    await expectWarning(tab, bestWarning)
    await expectListed(tab, ".made", "best 1 · par 1")

    await tab.chooseLevel(1)
    await tab.type("1qg")
    assert.deepEqual(await tab.texts(".toast"), [])
    await tab.type("2wg")
    await expectWarning(tab, bestWarning)
    await expectListed(tab, ".level:first-child", "best 2 · par 2")
    await tab.close()
  }
})
