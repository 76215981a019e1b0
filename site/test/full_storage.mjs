#!/usr/bin/env node
// Plays beside 200 remembered nights, in storage that fills up to the last byte along the way.
// A page test's full storage refuses every save, but a browser's takes one that needs no more room.
import assert from "node:assert/strict"
import { withChromium } from "./helpers/chromium.mjs"
import { click, find, showFrames } from "./helpers/steps.mjs"

const screen = { width: 1280, height: 800, pixelRatio: 1 }

// These two run in the page.
function remember200Nights() {
  const answers = Array(6).fill({ choice: 0, at: 1799 })
  const nights = Array.from({ length: 200 },
    (_, i) => ({ number: 999_999 - i, answers, stage: "finished" }))
  localStorage.nights = JSON.stringify({ nights })
}

function fillStorage() {
  let filler = ""
  for (let size = 2 ** 24; size >= 1; size /= 2) {
    try {
      localStorage.filler = filler + "x".repeat(size)
      filler = localStorage.filler
    } catch (error) {
      if (error.name !== "QuotaExceededError") throw error
    }
  }
}

const errors = await withChromium(process.env.SITE, async openTab => {
  const tab = await openTab("/?night=77", screen)
  await find(tab, ".welcome")
  await tab.run(remember200Nights)
  await click(tab, ".welcome .primary")
  for (const [i, choice] of [3, 4, 3, 4, 4, 5].entries()) {
    await click(tab, ".briefing .primary")
    await showFrames(tab, [1500])
    if (i === 0) await tab.run(fillStorage)
    await click(tab, `.choice:nth-child(${choice})`)
    await click(tab, ".replaying .primary")
  }

  // Night 77 has taken the place of the oldest, 999,800.
  assert.equal((await find(await openTab("/?night=77", screen), ".total")).text, "5,856")
  await find(await openTab("/?night=999801", screen), ".recap")
  const forgotten = await openTab("/?night=999800", screen)
  assert.equal((await find(forgotten, ".primary")).text, "Start the night")
})
assert.deepEqual(errors, [])
