#!/usr/bin/env node
// Presses twice on a slowed processor, by the real clock. A page test can't, since there the page
// hears each press at the instant that it's made.
import assert from "node:assert/strict"
import { setTimeout as sleep } from "node:timers/promises"
import { withChromium } from "./helpers/chromium.mjs"
import { saves } from "./helpers/steps.mjs"

const night77 = stage =>
  ({ number: 77, answers: [2, 3].map(choice => ({ choice, at: 320 })), stage })
const finished = number =>
  ({ number, answers: Array(6).fill({ choice: 0, at: 20 }), stage: "finished" })

const texts = (tab, selector) => tab.run(
  selector => [...document.querySelectorAll(selector)].map(it => it.textContent), selector)

// Waits for an element, and gives its middle.
const waitFor = (tab, selector) => tab.run(async selector => {
  for (let tries = 0; !document.querySelector(selector); tries++) {
    if (tries > 2000) throw Error(`there's no ${selector}, but: ${document.body.innerText}`)
    await new Promise(resolve => setTimeout(resolve, 20))
  }
  const { x, y, width, height } = document.querySelector(selector).getBoundingClientRect()
  return { x: x + width / 2, y: y + height / 2 }
}, selector)

// `madeAt` is when the browser is told that the finger came down, whenever the page hears of it.
function tap(tab, spot, madeAt = Date.now()) {
  const touch = (type, touchPoints) =>
    tab.command("Input.dispatchTouchEvent", { type, touchPoints, timestamp: madeAt / 1000 })
  return Promise.all([touch("touchStart", [spot]), touch("touchEnd", [])])
}

async function doubleTap(tab, spot) {
  const start = Date.now()
  await Promise.all([tap(tab, spot, start), sleep(200).then(() => tap(tab, spot, start + 200))])
}

const slow = (tab, rate) => tab.command("Emulation.setCPUThrottlingRate", { rate })

async function visit(tab, search, nights) {
  await slow(tab, 1)
  await tab.run((search, nights) => {
    localStorage.nights = JSON.stringify({ nights })
    history.replaceState(null, "", search)
    document.body.replaceChildren()
  }, search, nights)
  await tab.command("Page.reload")
  await sleep(200)
  await waitFor(tab, "main")
}

async function press(tab, selector) {
  const spot = await waitFor(tab, selector)
  await sleep(600)
  await tap(tab, spot)
}

async function openPhone(openTab, width, height) {
  const tab = await openTab("/", { width, height, pixelRatio: 1, isLive: true })
  await tab.command("Emulation.setTouchEmulationEnabled", { enabled: true })
  await waitFor(tab, "main")
  return tab
}

async function doubleTapRecentNight(tab, rate) {
  await visit(tab, "?night=9", [...[9, 8, 7, 6, 5, 4, 3, 2, 1].map(finished), night77("lit")])
  await press(tab, "#recent-nights")
  await waitFor(tab, ".recent")
  const saved = await saves(tab)
  await slow(tab, rate)
  await sleep(600)
  await doubleTap(tab, { x: 129, y: 615 })
  await sleep(1000)
  assert.deepEqual(await texts(tab, ".progress b, .score b, .forfeit, .primary"), [
    "3 of 6", "1,282", "This sign has already lit, so continuing scores it as unanswered.",
    "Continue the night",
  ])
  assert.deepEqual(await saves(tab), saved)
  await tap(tab, await waitFor(tab, ".primary"))
  await waitFor(tab, ".verdict")
  assert.deepEqual(await texts(tab, ".verdict h2"), ["The last taxi beat you to it"])
}

async function lightThirdSign(tab) {
  await visit(tab, "?night=77", [night77("studying")])
  await press(tab, ".welcome .primary")
  await press(tab, ".briefing .primary")
  await waitFor(tab, ".choice:enabled")
}

async function doubleTapChoice(tab, rate) {
  await lightThirdSign(tab)
  await slow(tab, rate)
  await doubleTap(tab, { x: 320, y: 500 })
  await sleep(1000)
  assert.deepEqual(await texts(tab, ".progress b, .verdict h2"), ["3 of 6", "Not that one"])
  await waitFor(tab, ".moment.clearest[aria-pressed=true]")
  assert.deepEqual(await texts(tab, ".moment.clearest b"), ["7.00\u00a0s"])
}

const failures = []
const attempt = (name, work) => work.catch(error => failures.push(`${name}: ${error.message}`))

const errors = await withChromium(process.env.SITE, async openTab => {
  const small = await openPhone(openTab, 375, 667)
  for (const rate of [1, 4, 6]) {
    await attempt(`a recent night, slowed ${rate} times`, doubleTapRecentNight(small, rate))
  }
  await small.command("Page.close")

  const tall = await openPhone(openTab, 390, 750)
  for (const rate of [1, 2, 4, 6]) {
    await attempt(`a choice, slowed ${rate} times`, doubleTapChoice(tall, rate))
  }
})
assert(failures.length === 0, failures.join("\n"))
assert.deepEqual(errors, [])
