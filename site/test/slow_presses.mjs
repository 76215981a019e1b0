#!/usr/bin/env node
// Presses twice on a slowed processor, by the real clock. A page test can't, since there the page
// hears each press at the instant that it's made.
import assert from "node:assert/strict"
import { setTimeout as sleep } from "node:timers/promises"
import { withChromium } from "./helpers/chromium.mjs"
import { lightThirdSign, night77, openPhone, slow, tapOn, visit } from "./helpers/live.mjs"
import { saves, tapAt, texts, waitFor } from "./helpers/page.mjs"

const finished = number =>
  ({ number, answers: Array(6).fill({ choice: 0, at: 20 }), stage: "finished" })

async function doubleTap(tab, spot) {
  const start = Date.now()
  await Promise.all([tapAt(tab, spot, start), sleep(200).then(() => tapAt(tab, spot, start + 200))])
}

async function doubleTapRecentNight(tab, rate) {
  await visit(tab, "?night=9", [...[9, 8, 7, 6, 5, 4, 3, 2, 1].map(finished), night77("lit")])
  await tapOn(tab, "#recent-nights")
  await waitFor(tab, ".recent")
  const saved = await saves(tab)
  await slow(tab, rate)
  await sleep(600)
  await doubleTap(tab, { x: 129, y: 615 })
  await waitFor(tab, ".welcome, .verdict")
  await sleep(1000)
  assert.deepEqual(await texts(tab, ".progress b, .score b, .forfeit, .primary"), [
    "3 of 6", "1,282", "This sign has already lit, so continuing scores it as unanswered.",
    "Continue the night",
  ])
  assert.deepEqual(await saves(tab), saved)
  await tapAt(tab, await waitFor(tab, ".primary"))
  await waitFor(tab, ".verdict")
  assert.deepEqual(await texts(tab, ".verdict h2"), ["The last taxi beat you to it"])
}

async function doubleTapChoice(tab, rate) {
  await lightThirdSign(tab)
  await slow(tab, rate)
  await doubleTap(tab, { x: 320, y: 500 })
  await waitFor(tab, ".verdict, .briefing")
  await sleep(1000)
  assert.deepEqual(await texts(tab, ".progress b, .verdict h2"), ["3 of 6", "Not that one"])
  await waitFor(tab, ".moment.clearest[aria-pressed=true]")
  assert.deepEqual(await texts(tab, ".moment.clearest b"), ["7.00\u00a0s"])
}

const failures = []
const attempt = (name, work) => work.catch(error => failures.push(`${name}: ${error.message}`))

const errors = await withChromium(process.env.SITE, async openTab => {
  const small = await openPhone(openTab, 375, 667)
  for (const rate of [1, 4, 6]) {
    await attempt(`a recent night, slowed ${rate} times`, doubleTapRecentNight(small, rate))
  }
  await small.command("Page.close")

  const tall = await openPhone(openTab, 390, 750)
  for (const rate of [1, 2, 4, 6]) {
    await attempt(`a choice, slowed ${rate} times`, doubleTapChoice(tall, rate))
  }
})
assert(failures.length === 0, failures.join("\n"))
assert.deepEqual(errors, [])
