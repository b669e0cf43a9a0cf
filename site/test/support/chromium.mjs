// Opens the built site in Chromium, for the scripts in the folder above.
import assert from "node:assert/strict"
import { spawn } from "node:child_process"
import { once } from "node:events"
import { existsSync } from "node:fs"
import { mkdtemp, readFile, rm } from "node:fs/promises"
import { createServer } from "node:http"
import { tmpdir } from "node:os"
import { delimiter, extname, join } from "node:path"

// `check` gets `send`, for the DevTools protocol, and `inPage`, which calls a function in the page.
export async function withSite(check) {
  const server = serveSite()
  await once(server, "listening")
  const profile = await mkdtemp(join(tmpdir(), "workpad-"))

  // As in the page tests, Chromium keeps its own sandbox unless whoever runs this has turned it off.
  const flags = ["--headless", "--remote-debugging-pipe", `--user-data-dir=${profile}`]
  if (process.env.STET_NO_BROWSER_SANDBOX === "1") flags.push("--no-sandbox")
  const stdio = ["ignore", "ignore", "ignore", "pipe", "pipe"]
  const chromium = spawn(findChromium(), flags, { stdio, timeout: 300_000 })
  const exited = once(chromium, "exit")

  try {
    await Promise.race([
      openTab(connect(chromium), `http://127.0.0.1:${server.address().port}/`).then(check),
      exited.then(() => assert.fail("Chromium stopped early")),
    ])
  } finally {
    server.close()
    chromium.kill()
    await exited
    await rm(profile, { recursive: true, force: true, maxRetries: 10 })
  }
}

async function openTab(sendToBrowser, url) {
  const { targetId } = await sendToBrowser("Target.createTarget", { url: "about:blank" })
  const { sessionId } = await sendToBrowser("Target.attachToTarget", { targetId, flatten: true })
  const send = (method, params) => sendToBrowser(method, params, sessionId)
  await send("Page.navigate", { url })

  async function inPage(action, ...values) {
    const expression = `(${action})(...${JSON.stringify(values)})`
    const asked = { expression, awaitPromise: true, returnByValue: true }
    const { result, exceptionDetails } = await send("Runtime.evaluate", asked)
    assert(!exceptionDetails, result.description)
    return result.value
  }

  return { send, inPage }
}

function serveSite() {
  const types = { ".html": "text/html", ".js": "text/javascript", ".css": "text/css" }
  return createServer(async (request, response) => {
    const { pathname } = new URL(request.url, "http://127.0.0.1")
    const path = join(process.env.SITE, pathname === "/" ? "index.html" : pathname)
    if (!existsSync(path)) return response.writeHead(404).end()
    response.writeHead(200, { "content-type": types[extname(path)] ?? "text/plain" })
    response.end(await readFile(path))
  }).listen(0, "127.0.0.1")
}

function findChromium() {
  const names = ["chromium", "chromium-browser", "google-chrome", "chrome-headless-shell"]
  const onPath = process.env.PATH.split(delimiter).flatMap(dir => names.map(it => join(dir, it)))
  const found = process.env.CHROME || process.env.CHROME_PATH || onPath.find(existsSync)
  assert(found, "Chromium has to be on PATH, or named by CHROME_PATH")
  return found
}

// Speaks the DevTools protocol over a pipe, where each message is JSON and then a zero byte.
function connect(chromium) {
  const waiting = new Map()
  let unread = "", lastId = 0
  chromium.stdio[4].setEncoding("utf8").on("data", chunk => {
    const messages = (unread + chunk).split("\0")
    unread = messages.pop()
    for (const message of messages.map(it => JSON.parse(it))) waiting.get(message.id)?.(message)
  })

  return (method, params = {}, sessionId) => new Promise((resolve, reject) => {
    waiting.set(++lastId, it => it.error ? reject(Error(it.error.message)) : resolve(it.result))
    chromium.stdio[3].write(JSON.stringify({ id: lastId, method, params, sessionId }) + "\0")
  })
}
