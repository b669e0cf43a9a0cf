#!/usr/bin/env node
// Flicks the built site from a chart and from the slider, and stops its glide with a finger on the
// same spot. That's part of scrolling, and not a tap. In a page test, the page never glides.
import assert from "node:assert/strict"
import { setTimeout as pause } from "node:timers/promises"

import { withSite } from "./support/chromium.mjs"

// These run in the page.
async function holdConstant() {
  while (!document.querySelector(".constant")) await new Promise(requestAnimationFrame)
  const enter = new KeyboardEvent("keydown", { key: "Enter", bubbles: true })
  document.querySelector(".constant").dispatchEvent(enter)
  while (!document.querySelector(".scrub-panel")) await new Promise(requestAnimationFrame)
}

async function scrollToConstant(selector, along) {
  document.querySelector(".constant").scrollIntoView({ block: "center" })
  await new Promise(resolve => setTimeout(resolve, 500))
  const box = document.querySelector(selector).getBoundingClientRect()
  return { x: box.x + along * box.width, y: box.y + box.height / 2, top: scrollY }
}

async function scrollsAbove(top) {
  for (let frame = 0; frame < 100 && scrollY >= top; frame++) await new Promise(requestAnimationFrame)
  return scrollY < top
}

const read = () => ({ top: scrollY, heading: document.querySelector(".scrub-panel h2").textContent })

await withSite(async ({ send, inPage }) => {
  const phone = { width: 390, height: 800, deviceScaleFactor: 1, mobile: true }
  await send("Emulation.setDeviceMetricsOverride", phone)
  await send("Emulation.setTouchEmulationEnabled", { enabled: true })
  await inPage(holdConstant)

  const touch = (type, touchPoints, timestamp) =>
    send("Input.dispatchTouchEvent", { type, touchPoints, timestamp })

  async function tap(point) {
    await touch("touchStart", [point])
    await touch("touchEnd", [])
    await pause(1000)
  }

  // Its times are given, so that on any machine it's fast enough to glide to the top of the page.
  async function flick({ x, y }) {
    const start = Date.now() / 1000
    await Promise.all([
      touch("touchStart", [{ x, y }], start),
      ...[1, 2, 3, 4, 5].map(i => touch("touchMove", [{ x, y: y + 30 * i }], start + 0.008 * i)),
      touch("touchEnd", [], start + 0.04),
    ])
  }

  for (const selector of [".lane svg", ".slider input"]) {
    // A busy machine can miss the glide. That try shows nothing, and the next is at another spot.
    for (let along = 0.9; ; along -= 0.1) {
      assert(along > 0.05, "a finger stops the page while it glides")
      const { top, ...point } = await inPage(scrollToConstant, selector, along)
      const before = await inPage(read)
      await flick(point)
      if (!await inPage(scrollsAbove, top - 200)) continue  // The finger itself went only 150.
      await tap(point)
      const stopped = await inPage(read)
      if (stopped.top === 0) continue

      assert.equal(stopped.heading, before.heading, `stopping on ${selector} changes nothing`)
      await tap(point)
      assert.notEqual((await inPage(read)).heading, before.heading, "a tap there then sets it")
      break
    }
  }
})
