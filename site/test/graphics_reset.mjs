#!/usr/bin/env node
// Plays the same game twice, once with graphics resets and once without, and compares what's seen
// and saved. Night 77's right choices are 3, 4, 3, 4, 4 and 5.
import assert from "node:assert/strict"
import { createHash } from "node:crypto"
import { setTimeout as sleep } from "node:timers/promises"
import { isDeepStrictEqual } from "node:util"
import { withChromium } from "./helpers/chromium.mjs"
import { click, find, showFrames } from "./helpers/steps.mjs"

// A canvas of the script's own tells it when the browser has recovered. Where no canvas is kept
// on a GPU there's nothing to lose, so that's an error and not a pass.
async function resetGraphics(tab) {
  await tab.run(() => {
    const canary = window.canary = document.createElement("canvas")
    canary.getContext("2d").fillRect(0, 0, 1, 1)
    window.recovery = new Promise((resolve, reject) => {
      canary.oncontextrestored = () => resolve()
      setTimeout(() => reject(Error("no canvas was lost and restored")), 30_000)
    })
  })
  await tab.resetGraphics()
  await tab.run(() => recovery)
  await sleep(1000)
}

async function look(tab) {
  const state = await tab.run(() => {
    for (const animation of document.getAnimations()) animation.cancel()
    return { words: document.body.innerText, saved: Object.entries(localStorage).sort() }
  })
  return { ...state, picture: createHash("sha256").update(await tab.screenshot()).digest("hex") }
}

// The taxi takes 1.3 seconds to come, so each answer is at 3.20.
async function answer(tab, choice) {
  await click(tab, ".briefing .primary")
  await showFrames(tab, [4500])
  await click(tab, `.choice:nth-child(${choice})`)
}

async function answerAndMoveOn(tab, choices) {
  for (const choice of choices) {
    await answer(tab, choice)
    await click(tab, ".replaying .primary")
  }
}

async function expectFrozen(tab, verdict, time) {
  await showFrames(tab, [2000])
  assert.equal((await find(tab, ".verdict h2")).text, verdict)
  assert.equal(await tab.run(() => document.querySelector("input").ariaValueText), `${time}\u00a0s`)
}

const phone = { width: 390, height: 844, pixelRatio: 3 }
const desktop = { width: 1280, height: 800, pixelRatio: 1 }

// `compare` looks at the screen, after a mishap if it's given one and this is the run that has them.
const games = [
  [phone, async (tab, compare) => {
    await click(tab, ".welcome .primary")
    await answerAndMoveOn(tab, [3, 4, 3])
    await compare("the study", resetGraphics)
    await click(tab, ".briefing .primary")
    await showFrames(tab, [1000, 400, 400])
    await compare("the taxi that's hailed after a reset")
    await compare("a lit sign", resetGraphics)
    await showFrames(tab, [1350, 1350])
    await compare("the rest of that round")
    await click(tab, ".choice:nth-child(1)")
    await expectFrozen(tab, "Not that one", "17.96")
    assert.equal((await find(tab, ".verdict b")).text, "green basil leaf")
    await compare("its replay")
  }],
  [desktop, async (tab, compare) => {
    await compare("the first screen", resetGraphics)
    await click(tab, ".welcome .primary")
    await answerAndMoveOn(tab, [3, 4, 3])
    await answer(tab, 4)
    await expectFrozen(tab, "You read it! +641", "17.96")
    await compare("a frozen replay", resetGraphics)
    await click(tab, ".replaying .primary")
    await answerAndMoveOn(tab, [4, 5])
    await compare("the summary", resetGraphics)
  }],
]

async function looksOf(screen, play, hasMishaps) {
  const looks = {}
  const errors = await withChromium(process.env.SITE, async openTab => {
    const tab = await openTab("/?night=77", screen)
    await find(tab, ".welcome")
    await play(tab, async (name, mishap) => {
      await find(tab, ".street")
      if (hasMishaps) await mishap?.(tab)
      looks[name] = await look(tab)
    })
  })
  assert.deepEqual(errors, [])
  return looks
}

const spoiled = []
for (const [screen, play] of games) {
  const [seen, right] = [await looksOf(screen, play, true), await looksOf(screen, play, false)]
  spoiled.push(...Object.keys(right).filter(name => !isDeepStrictEqual(seen[name], right[name])))
}
assert.deepEqual(spoiled, [])
