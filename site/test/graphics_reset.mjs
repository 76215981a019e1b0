#!/usr/bin/env node
// Plays the same game twice, once with graphics resets and once without, and compares what's seen
// and saved.
import assert from "node:assert/strict"
import { setTimeout as sleep } from "node:timers/promises"
import { isDeepStrictEqual } from "node:util"
import { withChromium } from "./helpers/chromium.mjs"
import { rightIn77, saves, waitFor } from "./helpers/page.mjs"
import {
  answerSigns, choose, clickOn, hailTaxi, showFrames, watchUntil,
} from "./helpers/stepped.mjs"

// A canvas of the script's own tells it when the browser has recovered. Where no canvas is kept
// on a GPU there's nothing to lose, so that's an error and not a pass.
async function resetGraphics(tab, meanwhile) {
  await tab.run(() => {
    const canary = window.canary = document.createElement("canvas")
    canary.getContext("2d").fillRect(0, 0, 1, 1)
    window.loss = new Promise(resolve => { canary.oncontextlost = () => resolve() })
    window.recovery = new Promise((resolve, reject) => {
      canary.oncontextrestored = () => resolve()
      setTimeout(() => reject(Error("no canvas was lost and restored")), 30_000)
    })
  })
  await tab.resetGraphics()
  await tab.run(() => Promise.race([loss, recovery]))
  await meanwhile?.()
  await tab.run(() => recovery)
  await sleep(1000)
}

// This runs in the page, and lists every canvas that's drawn on from then on, in sight or not.
function listPens() {
  const { getContext } = HTMLCanvasElement.prototype
  window.pens = []
  HTMLCanvasElement.prototype.getContext = function (...options) {
    const pen = getContext.apply(this, options)
    if (this !== window.canary && !pens.includes(pen)) pens.push(pen)
    return pen
  }
}

// A browser may lose any one canvas by itself. It comes back blank, with its pen as new. This
// counts from the latest, since those are the ones in use.
const loseCanvas = age => tab => tab.run(async age => {
  const pen = pens.at(-1 - age)
  pen.canvas.dispatchEvent(new Event("contextlost"))
  pen.reset()
  pen.canvas.dispatchEvent(new Event("contextrestored"))
  await new Promise(resolve => setTimeout(resolve, 100))
}, age)

// Screenshots wouldn't do, since a button's corners can come out a shade off from run to run.
const shown = tab => tab.run(async () => {
  // The choices are out of use for half a second as a round ends.
  while (document.querySelector(".is-reviewing .choice:disabled")) {
    await new Promise(resolve => setTimeout(resolve, 20))
  }
  return {
    markup: document.querySelector("main").outerHTML,
    pictures: [...document.querySelectorAll("canvas")].map(canvas => canvas.toDataURL()),
  }
})

async function expectFrozen(tab, verdict, time) {
  await showFrames(tab, [2000])
  assert.equal((await waitFor(tab, ".verdict h2")).text, verdict)
  assert.equal(await tab.run(() => document.querySelector("input").ariaValueText), `${time}\u00a0s`)
}

const phone = { width: 390, height: 844, pixelRatio: 3 }
const desktop = { width: 1280, height: 800, pixelRatio: 1 }

// `compare` looks at the screen. In the run that has mishaps, the one that it's given comes first,
// and any steps are taken in the midst of it.
const games = [
  [phone, async (tab, compare) => {
    await clickOn(tab, ".welcome .primary")
    await answerSigns(tab, rightIn77.slice(0, 3), 3200)
    await compare("the study", resetGraphics)
    await hailTaxi(tab)
    await showFrames(tab, [1000, 400, 400])
    await compare("the taxi that's hailed after a reset")
    await compare("a lit sign", resetGraphics)
    await showFrames(tab, [1350, 1350])
    await compare("the rest of that round")
    await choose(tab, 1)
    await expectFrozen(tab, "Not that one", "17.96")
    assert.equal((await waitFor(tab, ".verdict b")).text, "green basil leaf")
    await compare("its replay")
  }],
  [desktop, async (tab, compare) => {
    await compare("the first screen", resetGraphics)
    await clickOn(tab, ".welcome .primary")
    await answerSigns(tab, rightIn77.slice(0, 3), 3200)
    await watchUntil(tab, 3200)
    await choose(tab, rightIn77[3])
    await expectFrozen(tab, "You read it! +641", "17.96")
    await compare("a frozen replay", resetGraphics)
    await clickOn(tab, ".replaying .primary")
    await answerSigns(tab, rightIn77.slice(4), 3200)
    await compare("the summary", resetGraphics)
  }],
  [{ width: 768, height: 1024, pixelRatio: 1.25 }, async (tab, compare) => {
    const press = selector => () => clickOn(tab, selector)
    await compare("a night that's started in a reset", resetGraphics, press(".welcome .primary"))
    await hailTaxi(tab)
    await compare("a taxi that's on its way", resetGraphics, () => showFrames(tab, [1000]))
    await compare("a sign that lights in a reset", resetGraphics, () => showFrames(tab, [200, 900]))
    await compare("an answer that's given in one", resetGraphics, press(".choice:nth-child(1)"))
    await compare("a replay that rolls on", resetGraphics, () => showFrames(tab, [600]))
    await compare("a clue", resetGraphics, press(".choice:nth-child(4)"))
    await compare("the next sign", resetGraphics, press(".replaying .primary"))
    await watchUntil(tab, 17_700)
    await compare("a round that runs out", resetGraphics, () => showFrames(tab, [400]))
    await clickOn(tab, ".replaying .primary")
    await answerSigns(tab, rightIn77.slice(2), 3200)
    await clickOn(tab, ".recap li:nth-child(4) button")
    await compare("a replay from the recap", resetGraphics)
    await clickOn(tab, ".replaying .primary")
    await clickOn(tab, "#recent-nights")
    await compare("the screen behind the list", resetGraphics)
  }],
  [desktop, async (tab, compare) => {
    await tab.run(listPens)
    await clickOn(tab, ".welcome .primary")

    // A frame follows each loss, to show up a layer that's still blank.
    const loseEach = async (screen, count) => {
      for (let age = 0; age < count; age++) {
        await compare(`${screen}, canvas ${age}`, loseCanvas(age))
        await showFrames(tab, [20])
        await compare(`${screen}, canvas ${age}, a frame later`)
      }
    }

    await waitFor(tab, ".briefing")
    const streetCanvases = await tab.run(() => pens.length)
    await loseEach("the study", streetCanvases)
    await watchUntil(tab, 3200)
    await choose(tab, 1)
    await loseEach("a replay", streetCanvases + 4)
  }],
]

async function looksOf(screen, play, hasMishaps) {
  const looks = {}
  const errors = await withChromium(process.env.SITE, async openTab => {
    const tab = await openTab("/?night=77", screen)
    await waitFor(tab, ".welcome")
    await play(tab, async (name, mishap, steps) => {
      await waitFor(tab, ".street")
      if (hasMishaps && mishap) await mishap(tab, steps)
      else await steps?.()
      looks[name] = [await shown(tab), await saves(tab)]
    })
  })
  assert.deepEqual(errors, [])
  return looks
}

const spoiled = []
for (const [screen, play] of games) {
  const [seen, right] = await Promise.all([true, false].map(it => looksOf(screen, play, it)))
  spoiled.push(...Object.keys(right).filter(name => !isDeepStrictEqual(seen[name], right[name])))
}
assert.deepEqual(spoiled, [])
