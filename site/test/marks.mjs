#!/usr/bin/env node
// Checks how the marks look on the built site, in light and dark. A page test can see a mark's
// class, but not the styles that the browser gives it. `stet test --scripts` runs this.
import assert from "node:assert/strict"
import { spawn } from "node:child_process"
import { once } from "node:events"
import { existsSync } from "node:fs"
import { mkdtemp, readFile, rm } from "node:fs/promises"
import { createServer } from "node:http"
import { tmpdir } from "node:os"
import { delimiter, extname, join } from "node:path"

const unrated = "Rye or wheat for a sourdough starter?"

async function checkMarks(show) {
  const { values, terms } = await show("(if spam > 0.6 then clicks else 1) + rating")
  assert.deepEqual(values.map(it => it.text), ["1", "no (0)", "0.04", "870", "missing"])
  const [plain, , , untaken, origin] = values
  assert.deepEqual(values.filter(it => it.isStruckOut), [untaken], "only 870 is struck out")
  assert(isGray(untaken.color) && !isGray(plain.color), "a value that isn't used is gray")
  assert.deepEqual(values.filter(it => isRed(it.color)), [origin], "only the failure is red")
  assert.deepEqual(values.map(it => tint(it)), ["none", "none", "none", "none", "red"])
  assert.deepEqual(terms.map(it => tint(it)), ["none", "red"], "only the second term is marked")

  // A failure that's passed on is red, but only its origin is tinted. An untaken one is neither.
  const passedOn = await show("2 * rating + if official then rating else 1")
  const looks = passedOn.values.map(it => [it.text, isRed(it.color), tint(it), it.isStruckOut])
  assert.deepEqual(looks, [
    ["no value", true, "none", false],
    ["missing", true, "red", false],
    ["1", false, "none", false],
    ["0", false, "none", false],
    ["missing", false, "none", true],
  ])
}

const isRed = ([red, green, blue]) => red > Math.max(green, blue) + 60
const isGray = ([red, green, blue]) => Math.max(red, green, blue) - Math.min(red, green, blue) < 40

function tint({ background }) {
  if (background[3] < 10) return "none"  // This is its opacity, out of 255.
  return isRed(background) ? "red" : "other"
}

// This runs in the page. It types the formula, selects the result, and reads how each part looks.
async function readLooks(formula, title) {
  const frame = () => new Promise(requestAnimationFrame)
  const all = selector => [...document.querySelectorAll(selector)]
  while (all("textarea").length === 0) await frame()
  all("textarea")[0].focus()
  all("textarea")[0].select()
  document.execCommand("insertText", false, formula)
  await frame()
  all(".title").find(it => it.textContent === title).click()
  await frame()
  await frame()

  // A canvas turns any way of writing a color into red, green, blue and opacity.
  const channels = color => {
    const pen = new OffscreenCanvas(1, 1).getContext("2d")
    pen.fillStyle = color
    pen.fillRect(0, 0, 1, 1)
    return [...pen.getImageData(0, 0, 1, 1).data]
  }

  const look = element => {
    const style = getComputedStyle(element)
    return {
      text: element.innerText,
      color: channels(style.color),
      background: channels(style.backgroundColor),
      isStruckOut: style.textDecorationLine === "line-through",
    }
  }

  return { values: all(".ledger .value").map(look), terms: all(".ledger li").map(look) }
}

function serveSite() {
  const types = { ".html": "text/html", ".js": "text/javascript", ".css": "text/css" }
  return createServer(async (request, response) => {
    const { pathname } = new URL(request.url, "http://127.0.0.1")
    const path = join(process.env.SITE, pathname === "/" ? "index.html" : pathname)
    if (!existsSync(path)) return response.writeHead(404).end()
    response.writeHead(200, { "content-type": types[extname(path)] ?? "text/plain" })
    response.end(await readFile(path))
  }).listen(0, "127.0.0.1")
}

function findChromium() {
  const names = ["chromium", "chromium-browser", "google-chrome", "chrome-headless-shell"]
  const onPath = process.env.PATH.split(delimiter).flatMap(dir => names.map(it => join(dir, it)))
  const found = process.env.CHROME || process.env.CHROME_PATH || onPath.find(existsSync)
  assert(found, "Chromium has to be on PATH, or named by CHROME_PATH")
  return found
}

// Speaks the DevTools protocol over a pipe, where each message is JSON and then a zero byte.
function connect(chromium) {
  const waiting = new Map()
  let unread = "", lastId = 0
  chromium.stdio[4].setEncoding("utf8").on("data", chunk => {
    const messages = (unread + chunk).split("\0")
    unread = messages.pop()
    for (const message of messages.map(it => JSON.parse(it))) waiting.get(message.id)?.(message)
  })

  return (method, params = {}, sessionId) => new Promise((resolve, reject) => {
    waiting.set(++lastId, it => it.error ? reject(Error(it.error.message)) : resolve(it.result))
    chromium.stdio[3].write(JSON.stringify({ id: lastId, method, params, sessionId }) + "\0")
  })
}

const server = serveSite()
await once(server, "listening")
const profile = await mkdtemp(join(tmpdir(), "marks-"))

// As in the page tests, Chromium keeps its own sandbox unless whoever runs this has turned it off.
const flags = ["--headless", "--remote-debugging-pipe", `--user-data-dir=${profile}`]
if (process.env.STET_NO_BROWSER_SANDBOX === "1") flags.push("--no-sandbox")
const stdio = ["ignore", "ignore", "ignore", "pipe", "pipe"]
const chromium = spawn(findChromium(), flags, { stdio, timeout: 120_000 })
const exited = once(chromium, "exit")
const send = connect(chromium)

async function checkBothSchemes() {
  const { targetId } = await send("Target.createTarget", { url: "about:blank" })
  const { sessionId } = await send("Target.attachToTarget", { targetId, flatten: true })
  await send("Page.navigate", { url: `http://127.0.0.1:${server.address().port}/` }, sessionId)
  for (const value of ["light", "dark"]) {
    const features = [{ name: "prefers-color-scheme", value }]
    await send("Emulation.setEmulatedMedia", { features }, sessionId)
    await checkMarks(async formula => {
      const expression = `(${readLooks})(${JSON.stringify(formula)}, ${JSON.stringify(unrated)})`
      const asked = { expression, awaitPromise: true, returnByValue: true }
      const { result, exceptionDetails } = await send("Runtime.evaluate", asked, sessionId)
      assert(!exceptionDetails, result.description)
      return result.value
    })
  }
}

try {
  await Promise.race([checkBothSchemes(), exited.then(() => assert.fail("Chromium stopped early"))])
} finally {
  server.close()
  chromium.kill()
  await exited
  await rm(profile, { recursive: true, force: true, maxRetries: 10 })
}
