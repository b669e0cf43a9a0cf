#!/usr/bin/env node
// Checks how the marks look on the built site, in light and dark. A page test can see a mark's
// class, but not the styles that the browser gives it. `stet test --scripts` runs this.
import assert from "node:assert/strict"

import { withSite } from "./support/chromium.mjs"

const unrated = "Rye or wheat for a sourdough starter?"

async function checkMarks(show) {
  const { values, terms } = await show("(if spam > 0.6 then clicks else 1) + rating")
  assert.deepEqual(values.map(it => it.text), ["1", "no (0)", "0.04", "870", "missing"])
  const [plain, , , untaken, origin] = values
  assert.deepEqual(values.filter(it => it.isStruckOut), [untaken], "only 870 is struck out")
  assert(isGray(untaken.color) && !isGray(plain.color), "a value that isn't used is gray")
  assert.deepEqual(values.filter(it => isRed(it.color)), [origin], "only the failure is red")
  assert.deepEqual(values.map(it => tint(it)), ["none", "none", "none", "none", "red"])
  assert.deepEqual(terms.map(it => tint(it)), ["none", "red"], "only the second term is marked")

  // A failure that's passed on is red, but only its origin is tinted. An untaken one is neither.
  const passedOn = await show("2 * rating + if official then rating else 1")
  const looks = passedOn.values.map(it => [it.text, isRed(it.color), tint(it), it.isStruckOut])
  assert.deepEqual(looks, [
    ["no value", true, "none", false],
    ["missing", true, "red", false],
    ["1", false, "none", false],
    ["0", false, "none", false],
    ["missing", false, "none", true],
  ])
}

const isRed = ([red, green, blue]) => red > Math.max(green, blue) + 60
const isGray = ([red, green, blue]) => Math.max(red, green, blue) - Math.min(red, green, blue) < 40

function tint({ background }) {
  if (background[3] < 10) return "none"  // This is its opacity, out of 255.
  return isRed(background) ? "red" : "other"
}

// This runs in the page. It types the formula, selects the result, and reads how each part looks.
async function readLooks(formula, title) {
  const frame = () => new Promise(requestAnimationFrame)
  const all = selector => [...document.querySelectorAll(selector)]
  while (all("textarea").length === 0) await frame()
  all("textarea")[0].focus()
  all("textarea")[0].select()
  document.execCommand("insertText", false, formula)
  await frame()
  all(".title").find(it => it.textContent === title).click()
  await frame()
  await frame()

  // A canvas turns any way of writing a color into red, green, blue and opacity.
  const channels = color => {
    const pen = new OffscreenCanvas(1, 1).getContext("2d")
    pen.fillStyle = color
    pen.fillRect(0, 0, 1, 1)
    return [...pen.getImageData(0, 0, 1, 1).data]
  }

  const look = element => {
    const style = getComputedStyle(element)
    return {
      text: element.innerText,
      color: channels(style.color),
      background: channels(style.backgroundColor),
      isStruckOut: style.textDecorationLine === "line-through",
    }
  }

  return { values: all(".ledger .value").map(look), terms: all(".ledger li").map(look) }
}

await withSite(async ({ send, inPage }) => {
  for (const value of ["light", "dark"]) {
    const features = [{ name: "prefers-color-scheme", value }]
    await send("Emulation.setEmulatedMedia", { features })
    await checkMarks(formula => inPage(readLooks, formula, unrated))
  }
})
