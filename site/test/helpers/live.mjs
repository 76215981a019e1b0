// The steps of playing by the real clock, for the scripts that are about when a press was made.
import { setTimeout as sleep } from "node:timers/promises"

// Its first two signs were answered rightly at 3.20 seconds.
export const night77 = stage =>
  ({ number: 77, answers: [2, 3].map(choice => ({ choice, at: 320 })), stage })

export const texts = (tab, selector) => tab.run(
  selector => [...document.querySelectorAll(selector)].map(it => it.textContent), selector)

// Waits for an element, and gives its middle.
export const waitFor = (tab, selector) => tab.run(async selector => {
  for (let tries = 0; !document.querySelector(selector); tries++) {
    if (tries > 2000) throw Error(`there's no ${selector}, but: ${document.body.innerText}`)
    await new Promise(resolve => setTimeout(resolve, 20))
  }
  const { x, y, width, height } = document.querySelector(selector).getBoundingClientRect()
  return { x: x + width / 2, y: y + height / 2 }
}, selector)

// In these three, `madeAt` is when the press was made, whenever the page comes to hear of it.
export function tap(tab, spot, madeAt = Date.now()) {
  const touch = (type, touchPoints) =>
    tab.command("Input.dispatchTouchEvent", { type, touchPoints, timestamp: madeAt / 1000 })
  return Promise.all([touch("touchStart", [spot]), touch("touchEnd", [])])
}

export const click = (tab, spot, madeAt) => Promise.all(["mousePressed", "mouseReleased"].map(
  type => tab.command("Input.dispatchMouseEvent",
    { type, ...spot, button: "left", clickCount: 1, timestamp: madeAt / 1000 })))

export const enter = (tab, _, madeAt) => Promise.all(["keyDown", "keyUp"].map(
  type => tab.command("Input.dispatchKeyEvent",
    { type, key: "Enter", text: "\r", windowsVirtualKeyCode: 13, timestamp: madeAt / 1000 })))

export const slow = (tab, rate) => tab.command("Emulation.setCPUThrottlingRate", { rate })

export async function openPhone(openTab, width, height) {
  const tab = await openTab("/", { width, height, pixelRatio: 1, isLive: true })
  await tab.command("Emulation.setTouchEmulationEnabled", { enabled: true })
  await waitFor(tab, "main")
  return tab
}

// Loads the page afresh at full speed, with these nights remembered.
export async function visit(tab, search, nights) {
  await slow(tab, 1)
  await tab.run(nights => { localStorage.nights = JSON.stringify({ nights }) }, nights)
  await tab.command("Page.navigate", { url: await tab.run(() => location.origin) + search })
  await waitFor(tab, "main")
}

// Taps a control, too late to be a repeat, and gives the time of that.
export async function press(tab, selector) {
  const spot = await waitFor(tab, selector)
  await sleep(600)
  const madeAt = Date.now()
  await tap(tab, spot, madeAt)
  return madeAt
}

// Gives the time at which the taxi was hailed.
export async function lightThirdSign(tab) {
  await visit(tab, "?night=77", [night77("studying")])
  await press(tab, ".welcome .primary")
  const hailedAt = await press(tab, ".briefing .primary")
  await waitFor(tab, ".choice:enabled")
  return hailedAt
}
