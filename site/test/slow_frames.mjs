#!/usr/bin/env node
// Acts between frames that are far apart. In a page test, a frame comes just before every step.
import assert from "node:assert/strict"
import { withChromium } from "./helpers/chromium.mjs"
import { waitFor } from "./helpers/page.mjs"
import { clickOn, showFrames, watchUntil } from "./helpers/stepped.mjs"

const pass = (tab, gapMs) => tab.run(gap => passWithNoFrame(gap), gapMs)

// `waitFor` shows a frame, so these two do without it.
const clickNow = (tab, selector) => tab.run(it => document.querySelector(it).click(), selector)
const setVisibility = (tab, state) => tab.run(async state => {
  Object.defineProperty(document, "visibilityState", { value: state, configurable: true })
  Object.defineProperty(document, "hidden", { value: state === "hidden", configurable: true })
  document.dispatchEvent(new Event("visibilitychange", { bubbles: true }))
  await new Promise(resolve => setTimeout(resolve))
}, state)

// Each of these begins in the study, and gives the time that its round should end at.
const rounds = {
  async "a gap before the hail isn't part of the round"(tab) {
    await pass(tab, 30_000)
    await watchUntil(tab, 1200, { hailBy: clickNow })
    return "1.20"
  },
  async "an answer long after a frame is timed when it's given"(tab) {
    await watchUntil(tab, 1200, { hailBy: clickNow })
    await pass(tab, 900)
    return "2.10"
  },
  async "one that's soon after a frame earns what the meter shows"(tab) {
    await watchUntil(tab, 1200, { hailBy: clickNow })
    await pass(tab, 240)
    return "1.20"
  },
  async "the time on either side of being hidden counts"(tab) {
    await watchUntil(tab, 1200, { hailBy: clickNow })
    await pass(tab, 700)
    await setVisibility(tab, "hidden")
    await pass(tab, 60_000)
    await setVisibility(tab, "visible")
    await showFrames(tab, [900])
    return "2.80"
  },
  async "an answer after the last taxi is too late, though no frame has shown that"(tab) {
    await watchUntil(tab, 1200, { hailBy: clickNow })
    await pass(tab, 20_000)
    return "17.99"
  },
}

const errors = await withChromium(process.env.SITE, async openTab => {
  for (const [i, [name, play]] of Object.entries(rounds).entries()) {
    const tab = await openTab(`/?night=${i + 1}`, { width: 1280, height: 800, pixelRatio: 1 })
    await clickOn(tab, ".welcome .primary")
    await waitFor(tab, ".briefing")
    const time = await play(tab)
    assert(await tab.run(() => !document.querySelector(".choice").disabled), `${name}: still dark`)
    await clickNow(tab, ".choice")
    assert.equal((await waitFor(tab, ".moment.ended b")).text, `${time}\u00a0s`, name)
  }
})
assert.deepEqual(errors, [])
