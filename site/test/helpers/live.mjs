// The steps of playing by the real clock, for the scripts that are about when a press was made.
import { setTimeout as sleep } from "node:timers/promises"
import { approachMs, rightIn77, tapAt, waitFor } from "./page.mjs"

// Its first two signs were answered rightly at 3.20 seconds.
export const night77 = stage => {
  const answers = rightIn77.slice(0, 2).map(sign => ({ choice: sign - 1, at: 320 }))
  return { number: 77, answers, stage }
}

export const slow = (tab, rate) => tab.command("Emulation.setCPUThrottlingRate", { rate })

export async function openPhone(openTab, width, height) {
  const tab = await openTab("/", { width, height, pixelRatio: 1, isLive: true })
  await tab.command("Emulation.setTouchEmulationEnabled", { enabled: true })
  await waitFor(tab, "main")
  return tab
}

// Loads the page afresh at full speed, with these nights remembered.
export async function visit(tab, search, nights) {
  await slow(tab, 1)
  await tab.run(nights => { localStorage.nights = JSON.stringify({ nights }) }, nights)
  await tab.command("Page.navigate", { url: await tab.run(() => location.origin) + search })
  await waitFor(tab, "main")
}

// Taps a control, too late to be a repeat, and gives the time of that.
export async function tapOn(tab, selector) {
  const spot = await waitFor(tab, selector)
  await sleep(600)
  const madeAt = Date.now()
  await tapAt(tab, spot, madeAt)
  return madeAt
}

// Gives the time at which it lit.
export async function lightThirdSign(tab) {
  await visit(tab, "?night=77", [night77("studying")])
  await tapOn(tab, ".welcome .primary")
  const hailedAt = await tapOn(tab, ".briefing .primary")
  await waitFor(tab, ".choice:enabled")
  return hailedAt + approachMs
}
