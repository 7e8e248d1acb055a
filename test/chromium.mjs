// Serves the built site, and drives Chromium through its debugging pipe. It's for what a page test
// can't set: blocked storage, and the browser's text size.
import { spawn } from "node:child_process"
import { once } from "node:events"
import { mkdtemp, readFile, rm } from "node:fs/promises"
import { createServer } from "node:http"
import { tmpdir } from "node:os"
import { extname, join } from "node:path"

const contentTypes = {
  ".html": "text/html",
  ".js": "text/javascript",
  ".css": "text/css",
  ".svg": "image/svg+xml",
}

async function serve(folder) {
  const server = createServer(async (request, response) => {
    const { pathname } = new URL(request.url, "http://127.0.0.1")
    const file = join(folder, pathname == "/" ? "index.html" : pathname)
    const body = await readFile(file).catch(() => null)
    response.writeHead(body ? 200 : 404, { "content-type": contentTypes[extname(file)] ?? "text/plain" })
    response.end(body)
  })
  await once(server.listen(0, "127.0.0.1"), "listening")
  return server
}

// Returns a function that sends Chromium a command, and waits for its answer.
function connect(chromium) {
  const waiting = new Map()
  let lastId = 0
  let unread = ""
  chromium.stdio[4].setEncoding("utf8").on("data", chunk => {
    const messages = (unread + chunk).split("\0")
    unread = messages.pop()
    for (const message of messages.map(text => JSON.parse(text))) waiting.get(message.id)?.(message)
  })

  return async (method, params = {}, sessionId) => {
    const id = ++lastId
    chromium.stdio[3].write(JSON.stringify({ id, method, params, sessionId }) + "\0")
    const { result, error } = await new Promise(resolve => waiting.set(id, resolve))
    waiting.delete(id)
    if (error) throw new Error(`${method}: ${error.message}`)
    return result
  }
}

// Opens the page with nothing saved, and no motion. `prepare` runs in it before its own script.
async function openTab(command, address, prepare) {
  const { browserContextId } = await command("Target.createBrowserContext")
  const { targetId } = await command("Target.createTarget", { url: "about:blank", browserContextId })
  const { sessionId } = await command("Target.attachToTarget", { targetId, flatten: true })
  const send = (method, params) => command(method, params, sessionId)

  const tab = {
    send,
    close: () => command("Target.disposeBrowserContext", { browserContextId }),

    // Calls a function in the page.
    async run(code, ...values) {
      const expression = `(${code})(...${JSON.stringify(values)})`
      const answer = await send("Runtime.evaluate", { expression, awaitPromise: true, returnByValue: true })
      if (answer.exceptionDetails) throw new Error(answer.exceptionDetails.exception.description)
      return answer.result.value
    },

    // Waits until the page has been drawn afresh.
    settle: () => tab.run(() => new Promise(done => requestAnimationFrame(() => requestAnimationFrame(done)))),

    async waitFor(selector) {
      for (let tries = 0; tries < 600; tries++) {
        if (await tab.run(wanted => !!document.querySelector(wanted), selector)) return tab.settle()
        await new Promise(done => setTimeout(done, 50))
      }
      throw new Error(`the page has no ${selector}`)
    },

    async click(selector) {
      await tab.run(wanted => document.querySelector(wanted).click(), selector)
      await tab.settle()
    },

    // Types into a field, or else presses shortcuts, such as "1qg" to give the first two cards.
    async type(keys) {
      for (const key of keys) {
        await send("Input.dispatchKeyEvent", { type: "keyDown", key, text: key == "Enter" ? "\r" : key })
        await send("Input.dispatchKeyEvent", { type: "keyUp", key })
      }
      await tab.settle()
    },

    texts: selector =>
      tab.run(wanted => [...document.querySelectorAll(wanted)].map(it => it.textContent), selector),

    async chooseLevel(number) {
      await tab.click(".masthead button")
      await tab.click(`.level:nth-child(${number})`)
    },

    // Makes a puzzle of the orders that these shortcuts give in free play.
    async makePuzzle(name, keys) {
      await tab.chooseLevel(13)
      await tab.type(keys)
      await tab.click(".title-row button")
      await tab.type(name)
      await tab.type(["Enter"])
    },

    async resize(width, height, textSize = 16) {
      await send("Page.setFontSizes", { fontSizes: { standard: textSize } })
      await send("Emulation.setDeviceMetricsOverride", { width, height, deviceScaleFactor: 1, mobile: false })
      await tab.settle()
    },
  }

  await send("Page.enable")
  await send("Emulation.setEmulatedMedia", { features: [{ name: "prefers-reduced-motion", value: "reduce" }] })
  if (prepare) await send("Page.addScriptToEvaluateOnNewDocument", { source: `(${prepare})()` })
  await send("Page.navigate", { url: address })
  await tab.waitFor(".game")
  await tab.resize(1280, 800)
  return tab
}

// Calls `steps` with a function that opens a tab, and then stops the server and the browser.
export async function withBrowser(steps) {
  const server = await serve(process.env.SITE)
  const profile = await mkdtemp(join(tmpdir(), "endless-stairs-"))
  const chromium = spawn(
    process.env.CHROME ?? process.env.CHROME_PATH ?? "chromium",
    ["--headless", "--no-sandbox", "--disable-gpu", "--hide-scrollbars", "--remote-debugging-pipe", `--user-data-dir=${profile}`],
    { stdio: ["ignore", "ignore", "ignore", "pipe", "pipe"], timeout: 300_000 },
  )
  const ended = once(chromium, "exit")
  const command = connect(chromium)
  const address = `http://127.0.0.1:${server.address().port}/`
  try {
    await steps(prepare => openTab(command, address, prepare))
  } finally {
    command("Browser.close")
    await ended
    server.close()
    await rm(profile, { recursive: true, force: true, maxRetries: 5 })
  }
}
