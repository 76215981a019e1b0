// The steps of playing by a clock that moves only when a script shows a frame.
import { approachMs, clickAt, waitFor } from "./page.mjs"

export async function showFrames(tab, gapsMs) {
  for (const gap of gapsMs) await tab.run(gap => showFrame(gap), gap)
}

export const clickOn = async (tab, selector) => clickAt(tab, await waitFor(tab, selector))

export const hailTaxi = (tab, hailBy = clickOn) => hailBy(tab, ".briefing .primary")

// Hails a taxi, and stops when the round's clock reads `instantMs`. That takes just one frame,
// unless they're to be no more than `frameGapMs` apart.
export async function watchUntil(tab, instantMs, { frameGapMs = Infinity, hailBy } = {}) {
  await hailTaxi(tab, hailBy)
  for (let left = approachMs + instantMs; left > 0; left -= frameGapMs) {
    await showFrames(tab, [Math.min(left, frameGapMs)])
  }
}

export const choose = (tab, choice) => clickOn(tab, `.choice:nth-child(${choice})`)

// Gives these answers in turn, each at `instantMs`, and leaves each one's replay.
export async function answerSigns(tab, choices, instantMs) {
  for (const choice of choices) {
    await watchUntil(tab, instantMs)
    await choose(tab, choice)
    await clickOn(tab, ".replaying .primary")
  }
}
