#!/usr/bin/env node
// Challenges a friend in a browser that refuses the clipboard, which a page test's never does.
import assert from "node:assert/strict"
import { withChromium } from "./helpers/chromium.mjs"
import { rightIn77, waitFor } from "./helpers/page.mjs"
import { answerSigns, clickOn } from "./helpers/stepped.mjs"

// This runs in the page.
function refuseClipboard() {
  const refuse = () => Promise.reject(new DOMException("Refused", "NotAllowedError"))
  Object.assign(navigator.clipboard, { write: refuse, writeText: refuse })
}

const errors = await withChromium(process.env.SITE, async openTab => {
  const tab = await openTab("/?night=77", { width: 1280, height: 800, pixelRatio: 1 })
  await clickOn(tab, ".welcome .primary")
  await answerSigns(tab, rightIn77, 3200)
  await tab.run(refuseClipboard)
  await clickOn(tab, ".summary .secondary")
  const notice = `Send them this link: ${await tab.run(() => location.origin)}/?night=77&beat=3846`
  assert.equal((await waitFor(tab, ".summary [role=status]:not(:empty)")).text, notice)
  await clickOn(tab, ".recap button")
  await clickOn(tab, ".replaying .back")
  assert.equal((await waitFor(tab, ".summary [role=status]")).text, notice)
})
assert.deepEqual(errors, [])
