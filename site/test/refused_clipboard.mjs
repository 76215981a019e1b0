#!/usr/bin/env node
// Challenges a friend in a browser that refuses the clipboard, which a page test's never does.
import assert from "node:assert/strict"
import { withChromium } from "./helpers/chromium.mjs"
import { click, find, showFrames } from "./helpers/steps.mjs"

// This runs in the page.
function refuseClipboard() {
  const refuse = () => Promise.reject(new DOMException("Refused", "NotAllowedError"))
  Object.assign(navigator.clipboard, { write: refuse, writeText: refuse })
}

const errors = await withChromium(process.env.SITE, async openTab => {
  const tab = await openTab("/?night=77", { width: 1280, height: 800, pixelRatio: 1 })
  await click(tab, ".welcome .primary")
  for (const choice of [3, 4, 3, 4, 4, 5]) {
    await click(tab, ".briefing .primary")
    await showFrames(tab, [4500])
    await click(tab, `.choice:nth-child(${choice})`)
    await click(tab, ".replaying .primary")
  }

  await tab.run(refuseClipboard)
  await click(tab, ".summary .secondary")
  const notice = `Send them this link: ${await tab.run(() => location.origin)}/?night=77&beat=3846`
  assert.equal((await find(tab, ".summary [role=status]:not(:empty)")).text, notice)
  await click(tab, ".recap button")
  await click(tab, ".replaying .back")
  assert.equal((await find(tab, ".summary [role=status]")).text, notice)
})
assert.deepEqual(errors, [])
