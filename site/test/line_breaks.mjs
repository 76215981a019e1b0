#!/usr/bin/env node
// Looks for a time that's parted from its unit. A page test can't see where a line breaks.
import assert from "node:assert/strict"
import { withChromium } from "./helpers/chromium.mjs"
import { rightIn77, waitFor } from "./helpers/page.mjs"
import { choose, clickOn, watchUntil } from "./helpers/stepped.mjs"

// This runs in the page. It gives each time that shows, and whether it's all on one line. A text
// that's squeezed breaks everywhere that it can, which stands for every window and every font.
function timesOnPage(isSqueezed) {
  const texts = document.createTreeWalker(document.body, NodeFilter.SHOW_TEXT)
  const times = []
  while (texts.nextNode()) {
    for (const { 0: time, index } of texts.currentNode.data.matchAll(/\d+\.\d+\ss\b/g)) {
      const { style } = texts.currentNode.parentElement
      if (isSqueezed) Object.assign(style, { width: "0", overflowWrap: "normal" })
      const range = new Range()
      range.setStart(texts.currentNode, index)
      range.setEnd(texts.currentNode, index + time.length)
      const lines = new Set([...range.getClientRects()].map(box => box.top))
      times.push({ time, isWhole: lines.size === 1 })
      Object.assign(style, { width: "", overflowWrap: "" })
    }
  }
  return times
}

async function expectWholeTimes(tab, count) {
  for (const isSqueezed of [true, false]) {
    const times = await tab.run(timesOnPage, isSqueezed)
    assert.equal(times.length, count)
    assert.deepEqual(times.filter(({ isWhole }) => !isWhole), [])
  }
}

const errors = await withChromium(process.env.SITE, async openTab => {
  const tab = await openTab("/?night=77", { width: 844, height: 390, pixelRatio: 1 })
  await clickOn(tab, ".welcome .primary")
  await watchUntil(tab, 200, { frameGapMs: 500 })
  await expectWholeTimes(tab, 1)
  await choose(tab, 2)
  assert.match((await waitFor(tab, ".verdict")).text, /clearest at 2\.66\ss,/)
  await expectWholeTimes(tab, 9)

  // These answers are right. The first comes after the clearest instant, and the rest before it.
  for (const [i, choice] of rightIn77.slice(1).entries()) {
    await clickOn(tab, ".replaying .primary")
    await watchUntil(tab, i === 0 ? 6700 : 200, { frameGapMs: 500 })
    await choose(tab, choice)
    await waitFor(tab, ".verdict")

    // Besides the verdict's and the close-ups' five, each wrong choice has one.
    await expectWholeTimes(tab, 5 + [3, 4, 4, 5, 5][i])
  }

  await clickOn(tab, ".replaying .primary")
  await waitFor(tab, ".recap")
  await expectWholeTimes(tab, 6)
})
assert.deepEqual(errors, [])
