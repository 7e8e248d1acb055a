#!/usr/bin/env node
// The buttons, fields and steps, on zoomed phones and with other sizes of text.
import assert from "node:assert/strict"
import { withBrowser } from "./chromium.mjs"
import { findFaults } from "./controls.mjs"

// A size is a width, a height and a text size. These are the least that the page allows for, and
// some on each side of where its layout changes.
const sizes = [
  [240, 560, 16], [240, 320, 16], [280, 560, 16], [320, 454, 16], [360, 640, 16], [560, 240, 16],
  [800, 384, 16], [800, 720, 16], [1248, 576, 16], [1280, 800, 16],
  [360, 640, 20], [360, 640, 24], [540, 960, 24], [1200, 576, 24],
  [360, 640, 28], [360, 640, 32], [412, 900, 32], [640, 360, 32], [720, 1280, 32], [1280, 800, 32],
  [1600, 768, 32], [1920, 1080, 32],
]

function refuseToSaveOrCopy() {
  Storage.prototype.setItem = () => {
    throw new DOMException("The quota has been exceeded.", "QuotaExceededError")
  }
  navigator.clipboard.writeText = () => Promise.reject(new DOMException("", "NotAllowedError"))
  document.execCommand = () => false
}

// Each screen is reached from the one before, and has something that shows that it's there.
const screens = [
  ["the first level", ".hand", async () => {}],
  ["a hint", ".notice button + button", tab => tab.chooseLevel(12).then(() => tab.type("h"))],
  ["the last level's win", ".applause", tab => tab.type("1qg2eg3eg4rg4rg1wg")],
  ["the help", ".help", tab => tab.click(".masthead button:last-of-type")],
  ["fifteen orders", ".logbook li:nth-child(15)", async tab => {
    await tab.click("dialog header button")
    await tab.chooseLevel(13)
    await tab.type("1rg".repeat(15) + "1r")
  }],
  ["a name that's too long", "dialog form [role=alert]", async tab => {
    await tab.click(".tools button:last-child")
    await tab.type("1qg")
    await tab.click(".title-row button")
    await tab.type("W".repeat(41))
  }],
  ["a puzzle that wasn't saved", ".toast", async tab => {
    await tab.run(refuseToSaveOrCopy)
    await tab.run(() => document.activeElement.select())
    await tab.type([..."W".repeat(40), "Enter"])
  }],
  ["a link to copy", "textarea", tab => tab.click(".title-row button")],
  ["a best that wasn't saved", ".applause", tab => tab.click("dialog header button").then(() => tab.type("1qg"))],
  ["the list of levels", ".made", tab => tab.click(".masthead button")],
  ["removing a puzzle", ".confirm", tab => tab.click(".made-tools button:last-child")],
]

async function checkLift(tab) {
  for (const size of [[360, 640, 24], [412, 900, 32], [240, 560, 16], [360, 640, 16]]) {
    await tab.resize(...size)
    assert.deepEqual([size, await tab.run(findFaults, ".lift :is(button, input)")], [size, []])
    await tab.click(".lift > button:nth-of-type(1)")
    assert.deepEqual(await tab.texts(".flag b"), ["Step 1,000,000,000,000 "])
    await tab.click(".lift > button:nth-of-type(4)")
    assert.deepEqual(await tab.texts("[data-step='1'] .step-number"), ["1"])
  }
}

// Small text makes for the lowest picture, and large text for the widest signs.
async function checkTaps(tab) {
  for (const size of [[600, 288, 12], [360, 640, 32]]) {
    await tab.resize(...size)
    for (let step = 1; step <= 8; step++) {
      const point = await tab.run(step => {
        const plaque = document.querySelector(`[data-step='${step}'] .plaque`)
        plaque.scrollIntoView({ block: "center" })
        const { x, y, width, height } = plaque.getBoundingClientRect()
        return { x: x + width / 2, y: y + height / 2 }
      }, step)
      for (const type of ["mousePressed", "mouseReleased"]) {
        await tab.send("Input.dispatchMouseEvent", { type, ...point, button: "left", clickCount: 1 })
      }

      await tab.settle()
      assert.deepEqual([size, await tab.texts(".flag")], [size, [`Step ${step} has blue guest no. ${step}`]])
    }
  }
}

async function checkEveryScreen(tab) {
  const faults = []
  for (const [screen, sign, reach] of screens) {
    await reach(tab)
    await tab.waitFor(sign)
    for (const size of sizes) {
      await tab.resize(...size)
      faults.push(...(await tab.run(findFaults)).map(fault => `${screen}, at ${size}: ${fault}`))
    }
  }

  assert.equal(faults.length, 0, faults.join("\n"))
}

await withBrowser(async openTab => {
  await checkEveryScreen(await openTab())
  await checkLift(await openTab())
  await checkTaps(await openTab())
})
