#!/usr/bin/env node
// Looks for a time that's parted from its unit. A page test can't see where a line breaks.
import assert from "node:assert/strict"
import { withChromium } from "./helpers/chromium.mjs"
import { click, find, showFrames } from "./helpers/steps.mjs"

// This runs in the page. It gives each time that shows, and whether it's all on one line. A text
// that's squeezed breaks everywhere that it can, which stands for every window and every font.
function timesOnPage(isSqueezed) {
  const texts = document.createTreeWalker(document.body, NodeFilter.SHOW_TEXT)
  const times = []
  while (texts.nextNode()) {
    for (const { 0: time, index } of texts.currentNode.data.matchAll(/\d+\.\d+\ss\b/g)) {
      const { style } = texts.currentNode.parentElement
      if (isSqueezed) Object.assign(style, { width: "0", overflowWrap: "normal" })
      const range = new Range()
      range.setStart(texts.currentNode, index)
      range.setEnd(texts.currentNode, index + time.length)
      const lines = new Set([...range.getClientRects()].map(box => box.top))
      times.push({ time, isWhole: lines.size === 1 })
      Object.assign(style, { width: "", overflowWrap: "" })
    }
  }
  return times
}

async function expectWholeTimes(tab, count) {
  for (const isSqueezed of [true, false]) {
    const times = await tab.run(timesOnPage, isSqueezed)
    assert.equal(times.length, count)
    assert.deepEqual(times.filter(({ isWhole }) => !isWhole), [])
  }
}

// The taxi takes 1.3 seconds to come, so this stops at 0.20.
async function watch(tab) {
  await click(tab, ".briefing .primary")
  await showFrames(tab, [500, 500, 500])
}

const errors = await withChromium(process.env.SITE, async openTab => {
  const tab = await openTab("/?night=77", { width: 844, height: 390, pixelRatio: 1 })
  await click(tab, ".welcome .primary")
  await watch(tab)
  await expectWholeTimes(tab, 1)
  await click(tab, ".choice:nth-child(2)")
  assert.match((await find(tab, ".verdict")).text, /clearest at 2\.66\ss,/)
  await expectWholeTimes(tab, 9)

  // These answers are right. The first comes after the clearest instant, and the rest before it.
  for (const [i, choice] of [4, 3, 4, 4, 5].entries()) {
    await click(tab, ".replaying .primary")
    await watch(tab)
    if (i === 0) await showFrames(tab, Array(13).fill(500))
    await click(tab, `.choice:nth-child(${choice})`)
    await find(tab, ".verdict")

    // Besides the verdict's and the close-ups' five, each wrong choice has one.
    await expectWholeTimes(tab, 5 + [3, 4, 4, 5, 5][i])
  }

  await click(tab, ".replaying .primary")
  await find(tab, ".recap")
  await expectWholeTimes(tab, 6)
})
assert.deepEqual(errors, [])
