// Opens the built site in Chromium. Its clock moves only when it's told to, unless it's `isLive`.
import { spawn } from "node:child_process"
import { once } from "node:events"
import { mkdtemp, readFile, rm } from "node:fs/promises"
import { createServer } from "node:http"
import { tmpdir } from "node:os"
import { extname, join } from "node:path"

const types = { ".html": "text/html", ".js": "text/javascript", ".wasm": "application/wasm" }

async function serve(folder) {
  const server = createServer(async (request, reply) => {
    const path = new URL(request.url, "http://site").pathname.replace(/\/$/, "/index.html")
    const body = await readFile(join(folder, path)).catch(() => null)
    reply.writeHead(body ? 200 : 404, { "content-type": types[extname(path)] ?? "text/plain" })
    reply.end(body)
  })
  await once(server.listen(0, "127.0.0.1"), "listening")
  return server
}

// This runs in the page, before its own script.
function takeOverFrames() {
  let now = 0, waiting = new Map(), lastId = 0
  window.requestAnimationFrame = callback => (waiting.set(++lastId, callback), lastId)
  window.cancelAnimationFrame = id => waiting.delete(id)
  performance.now = () => now

  // The clock may stand still between clicks, so each is dated a second later, to be no repeat.
  let clicks = 0
  addEventListener("pointerdown", () => clicks++, { capture: true })
  Object.defineProperty(Event.prototype, "timeStamp", { get: () => now + 1000 * clicks })
  window.passWithNoFrame = gapMs => { now += gapMs }
  window.showFrame = async gapMs => {
    const due = waiting
    waiting = new Map()
    now += gapMs
    for (const callback of due.values()) callback(now)
    await new Promise(resolve => setTimeout(resolve))
  }
}

// Returns a function that sends Chromium a command of its DevTools protocol.
function connect(chromium, errors) {
  const waiting = new Map()
  let lastId = 0, unread = ""
  chromium.stdio[4].setEncoding("utf8").on("data", text => {
    const messages = (unread + text).split("\0")
    unread = messages.pop()
    for (const message of messages.map(JSON.parse)) {
      if (message.method === "Runtime.exceptionThrown") errors.push(message.params)
      waiting.get(message.id)?.(message)
    }
  })
  return (method, params, sessionId) => new Promise((resolve, reject) => {
    waiting.set(++lastId, ({ error, result }) => error ? reject(Error(error.message)) : resolve(result))
    chromium.stdio[3].write(JSON.stringify({ id: lastId, method, params, sessionId }) + "\0")
  })
}

async function openTab(send, address, { width, height, pixelRatio, isLive = false }) {
  const { targetId } = await send("Target.createTarget", { url: "about:blank" })
  const { sessionId } = await send("Target.attachToTarget", { targetId, flatten: true })
  const command = (method, params) => send(method, params, sessionId)
  await command("Page.enable")
  await command("Runtime.enable")
  await command("Emulation.setDeviceMetricsOverride",
    { width, height, deviceScaleFactor: pixelRatio, mobile: false })
  if (!isLive) {
    await command("Page.addScriptToEvaluateOnNewDocument", { source: `(${takeOverFrames})()` })
  }
  await command("Page.navigate", { url: address })
  return {
    command,
    // Calls a function in the page.
    async run(work, ...values) {
      const expression = `(${work})(...${JSON.stringify(values)})`
      const { result, exceptionDetails } =
        await command("Runtime.evaluate", { expression, awaitPromise: true, returnByValue: true })
      if (exceptionDetails) throw Error(result.description)
      return result.value
    },
    screenshot: async () => (await command("Page.captureScreenshot")).data,
    // Restarts the browser's graphics process, as a driver's fault would.
    resetGraphics: () => send("Browser.crashGpuProcess"),
  }
}

// Gives `work` a way to open tabs, and returns whatever the pages threw meanwhile.
export async function withChromium(site, work) {
  const server = await serve(site)
  const profile = await mkdtemp(join(tmpdir(), "puddle-"))
  const flags = ["--headless", "--remote-debugging-pipe", "--disable-background-networking",
    "--force-color-profile=srgb", "--mute-audio", "--disable-gpu-process-crash-limit",
    `--user-data-dir=${profile}`]

  // Chromium's own sandbox isn't available to root. It opens nothing but this site.
  if (process.getuid?.() === 0) flags.push("--no-sandbox")
  const chromium = spawn(process.env.CHROME_PATH ?? "chromium", flags,
    { stdio: ["ignore", "ignore", "ignore", "pipe", "pipe"], timeout: 300_000 })
  const ended = once(chromium, "exit")
  const errors = []
  const send = connect(chromium, errors)
  const origin = `http://127.0.0.1:${server.address().port}`
  try {
    await Promise.race([
      work((path, screen) => openTab(send, origin + path, screen)),
      ended.then(() => { throw Error("Chromium ended early") }),
    ])
  } finally {
    chromium.kill()
    server.close()
    await ended
    await rm(profile, { recursive: true, maxRetries: 10 })
  }
  return errors
}
