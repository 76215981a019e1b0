#!/usr/bin/env node
// However slow the device, it's when a press was made that counts. Here the page hears of presses
// seconds after they were made, when the replay has frozen and any timer has long since ended.
import assert from "node:assert/strict"
import { setTimeout as sleep } from "node:timers/promises"
import { withChromium } from "./helpers/chromium.mjs"
import { lightThirdSign, night77, openPhone, visit } from "./helpers/live.mjs"
import { clickAt, hitEnter, saves, tapAt, texts, waitFor } from "./helpers/page.mjs"

const everything = async tab => [await saves(tab), await texts(tab, "main"),
  await tab.run(() => document.querySelector("input")?.value)]

async function changesAnything(tab, press, spot, madeAt) {
  const before = JSON.stringify(await everything(tab))
  await press(tab, spot, madeAt)
  await sleep(300)
  return JSON.stringify(await everything(tab)) !== before
}

const waitForFreeze = tab => waitFor(tab, ".moment.clearest[aria-pressed=true]")

const faults = []
const errors = await withChromium(process.env.SITE, async openTab => {
  const tab = await openPhone(openTab, 390, 750)

  // This spot is on the first choice, and then on the timeline.
  const spot = { x: 110, y: 500 }
  for (const press of [tapAt, clickAt, hitEnter]) {
    await lightThirdSign(tab)
    await tab.run(() => document.querySelector(".choice").focus())
    const start = Date.now()
    await press(tab, spot, start)
    await waitForFreeze(tab)
    if (await changesAnything(tab, press, spot, start + 450)) {
      faults.push(`a repeat by ${press.name} was taken`)
    } else if (!await changesAnything(tab, press, spot, start + 550)) {
      faults.push(`a later ${press.name} was lost`)
    }
  }

  // This button is outside the list that it opens, where a press would close it.
  for (const press of [tapAt, clickAt]) {
    await visit(tab, "?night=1", [night77("lit")])
    const [button, start] = [await waitFor(tab, "#recent-nights"), Date.now()]
    await press(tab, button, start)
    await waitFor(tab, ".recent")
    await sleep(600)
    if (await changesAnything(tab, press, button, start + 450)) {
      faults.push(`a repeat by ${press.name} closed the list`)
    }
  }

  // The round lasts 18 seconds.
  const justTooLate = await lightThirdSign(tab) + 18_100
  await waitForFreeze(tab)
  for (const control of [".moment.ended", ".replaying .ghost", "input", ".choice", ".primary"]) {
    for (const press of [tapAt, clickAt, hitEnter]) {
      const spot = await waitFor(tab, control)
      await tab.run(control => document.querySelector(control).focus(), control)
      if (await changesAnything(tab, press, spot, justTooLate)) {
        return faults.push(`as the round ran out, ${control} took a ${press.name}`)
      }
    }
  }
})
assert.deepEqual(faults, [])
assert.deepEqual(errors, [])
