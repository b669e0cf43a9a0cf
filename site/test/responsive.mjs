#!/usr/bin/env node
// Runs Tune all on the built site, with 500 results and the starting formula, and checks that the
// page never stalls for a second. A page test can't, since its clock and its workers are simulated.
// The results are in 50 searches, unless an argument gives another number.
import assert from "node:assert/strict"

import { withSite } from "./support/chromium.mjs"

function largestFile(searchCount) {
  let seed = 1
  const below = limit => (seed = seed * 48_271 % 2_147_483_647) % limit
  const share = () => below(100) / 100
  const rows = Array.from({ length: 500 }, (_, i) => {
    const [body, rating] = [share(), below(5) === 0 ? "" : 1 + below(5)]
    const grade = Math.floor(2 * body + 2 * share())
    const features = [share(), body, below(900), below(9000), rating, share()]
    return [`q${i % searchCount}`, `r${i}`, grade, ...features].join(",")
  })

  const header = "search,title,grade,title_match,body_match,age_days,clicks,rating,spam"
  return [header, ...rows].join("\n")
}

// This runs in the page. It stops one run, and applies the proposal of another.
async function tuneAll(csv) {
  const pause = ms => new Promise(resolve => setTimeout(resolve, ms))
  const all = selector => [...document.querySelectorAll(selector)]
  const texts = selector => all(selector).map(it => it.textContent)
  const until = async find => { while (!find()) await pause(10); return find() }
  const click = async name => {
    const named = it => (it.ariaLabel ?? it.textContent) === name && !it.disabled
    const button = await until(() => all("button").find(named))
    button.click()
    await pause(100)
  }

  await click("Data")
  const chosen = new DataTransfer()
  chosen.items.add(new File([csv], "largest.csv"))
  all("input[type=file]")[0].files = chosen.files
  all("input[type=file]")[0].dispatchEvent(new Event("change", { bubbles: true }))
  await until(() => texts(".query").includes("q0"))
  await click("Close")
  await click("Hold out every third")

  let longestStall = 0, lastTick = performance.now()
  const progress = new Set()
  const watch = setInterval(() => {
    longestStall = Math.max(longestStall, performance.now() - lastTick)
    lastTick = performance.now()
    for (const line of texts(".progress")) progress.add(line)
  }, 10)

  for (const name of ["Tune all", "Start", "Stop", "Start"]) await click(name)
  await until(() => texts(".progress").length === 0)
  const promised = texts(".outlook b").map(it => it.split(" → ")[1])
  await click("Apply")
  const given = texts(".mean")
  await click("Close Tune all")
  clearInterval(watch)
  return { longestStall, progressSteps: progress.size, promised, given }
}

await withSite(async ({ inPage }) => {
  const searchCount = Number(process.argv[2] ?? 50)
  const { longestStall, progressSteps, promised, given } =
    await inPage(tuneAll, largestFile(searchCount))
  console.log(`The longest stall was ${Math.round(longestStall)} ms.`)
  assert(longestStall < 1000, "the page responds within a second")
  assert(progressSteps > 12, "the progress is shown, through more than one round")
  assert.deepEqual(given, promised, "applying gives the means that the proposal showed")
})
