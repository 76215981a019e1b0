#!/usr/bin/env node
// Plays beside 200 remembered nights, in storage that fills up to the last byte along the way.
// A page test's full storage refuses every save, but a browser's takes one that needs no more room.
import assert from "node:assert/strict"
import { withChromium } from "./helpers/chromium.mjs"
import { rightIn77, waitFor } from "./helpers/page.mjs"
import { answerSigns, choose, clickOn, watchUntil } from "./helpers/stepped.mjs"

const screen = { width: 1280, height: 800, pixelRatio: 1 }

// These two run in the page.
function remember200Nights() {
  const answers = Array(6).fill({ choice: 0, at: 1799 })
  const nights = Array.from({ length: 200 },
    (_, i) => ({ number: 999_999 - i, answers, stage: "finished" }))
  localStorage.nights = JSON.stringify({ nights })
}

function fillStorage() {
  let filler = ""
  for (let size = 2 ** 24; size >= 1; size /= 2) {
    try {
      localStorage.filler = filler + "x".repeat(size)
      filler = localStorage.filler
    } catch (error) {
      if (error.name !== "QuotaExceededError") throw error
    }
  }
}

const errors = await withChromium(process.env.SITE, async openTab => {
  const tab = await openTab("/?night=77", screen)
  await waitFor(tab, ".welcome")
  await tab.run(remember200Nights)
  await clickOn(tab, ".welcome .primary")
  await watchUntil(tab, 200)
  await tab.run(fillStorage)
  await choose(tab, rightIn77[0])
  await clickOn(tab, ".replaying .primary")
  await answerSigns(tab, rightIn77.slice(1), 200)

  // Night 77 has taken the place of the oldest, 999,800.
  assert.equal((await waitFor(await openTab("/?night=77", screen), ".total")).text, "5,856")
  await waitFor(await openTab("/?night=999801", screen), ".recap")
  const forgotten = await openTab("/?night=999800", screen)
  assert.equal((await waitFor(forgotten, ".primary")).text, "Start the night")
})
assert.deepEqual(errors, [])
