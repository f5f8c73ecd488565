// Serves the built site on the loopback address, and opens it in a real Chromium.
import { spawn, spawnSync } from "node:child_process"
import { once } from "node:events"
import { mkdtempSync, readFileSync } from "node:fs"
import { rm } from "node:fs/promises"
import { createServer } from "node:http"
import { tmpdir } from "node:os"
import { extname, join } from "node:path"

const contentTypes = { ".html": "text/html", ".js": "text/javascript", ".svg": "image/svg+xml" }

export function findChromium() {
  const names = [process.env.CHROME_PATH, "chromium", "chromium-browser", "google-chrome"]
  return names.find(name => name && spawnSync(name, ["--version"]).status === 0)
}

async function serve(folder) {
  const server = createServer((request, response) => {
    const path = new URL(request.url, "http://localhost").pathname.replace(/\/$/, "/index.html")
    try {
      const body = readFileSync(join(folder, path))
      response.writeHead(200, { "content-type": contentTypes[extname(path)] ?? "text/plain" }).end(body)
    } catch {
      response.writeHead(404).end()
    }
  })
  await once(server.listen(0, "127.0.0.1"), "listening")
  return server
}

// Gives a function that makes one call of the DevTools protocol, over Chromium's pipes.
function devTools(browser) {
  const waiting = new Map()
  let lastId = 0, unread = ""
  browser.stdio[4].setEncoding("utf8").on("data", text => {
    const messages = (unread + text).split("\0")
    unread = messages.pop()
    for (const message of messages.map(it => JSON.parse(it))) waiting.get(message.id)?.(message)
  })
  return (method, params, sessionId) => new Promise((resolve, reject) => {
    waiting.set(++lastId, ({ result, error }) => error ? reject(new Error(error.message)) : resolve(result))
    browser.stdio[3].write(JSON.stringify({ id: lastId, method, params, sessionId }) + "\0")
  })
}

// `prepare` is run in the page before the page's own script.
export async function withPage(chromium, site, prepare, steps) {
  const server = await serve(site)
  const profile = mkdtempSync(join(tmpdir(), "playground-"))
  const flags = ["--headless", "--no-sandbox", "--remote-debugging-pipe", "--mute-audio", "--window-size=1400,900"]
  const browser = spawn(chromium, [...flags, `--user-data-dir=${profile}`], {
    stdio: ["ignore", "ignore", "ignore", "pipe", "pipe"],
    timeout: 180_000,
  })
  const exited = once(browser, "exit")
  try {
    const call = devTools(browser)
    const { targetId } = await call("Target.createTarget", { url: "about:blank" })
    const { sessionId } = await call("Target.attachToTarget", { targetId, flatten: true })
    const send = (method, params) => call(method, params, sessionId)
    await send("Page.enable")
    await send("Page.addScriptToEvaluateOnNewDocument", { source: `(${prepare})()` })
    await send("Page.navigate", { url: `http://127.0.0.1:${server.address().port}/` })

    // Runs a function in the page, as if someone had just clicked there.
    const run = async (code, ...values) => {
      const expression = `(${code})(...${JSON.stringify(values)})`
      const reply = await send("Runtime.evaluate", { expression, userGesture: true, awaitPromise: true, returnByValue: true })
      if (reply.exceptionDetails) throw new Error(reply.result.description)
      return reply.result.value
    }
    await steps({ run, send })
  } finally {
    browser.kill()
    await exited
    server.close()

    // Its helpers may still be writing, and unlike rmSync, this looks for new files at each try.
    await rm(profile, { recursive: true, force: true, maxRetries: 10 })
  }
}
