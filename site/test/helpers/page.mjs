// Reading the page and pressing on it, for both stepped.mjs and live.mjs.

// The round's clock starts this long after the hail, when the first taxi hits the water.
export const approachMs = 1300

// Night 77's right choices, as the page numbers them.
export const rightIn77 = [3, 4, 3, 4, 4, 5]

// Waits for an element, and gives its text and its middle. A stepped clock stands still meanwhile.
export const waitFor = (tab, selector) => tab.run(async selector => {
  for (let tries = 0; !document.querySelector(selector); tries++) {
    if (tries > 2000) throw Error(`there's no ${selector}, but: ${document.body.innerText}`)
    await window.showFrame?.(0)
    await new Promise(resolve => setTimeout(resolve, 20))
  }
  await window.showFrame?.(0)
  const element = document.querySelector(selector)
  const { x, y, width, height } = element.getBoundingClientRect()
  return { text: element.textContent, x: x + width / 2, y: y + height / 2 }
}, selector)

export const texts = (tab, selector) => tab.run(
  selector => [...document.querySelectorAll(selector)].map(it => it.textContent), selector)

// What the game has saved, without the note that Stet keeps of its own build.
export const saves = tab => tab.run(
  () => Object.entries(localStorage).filter(([key]) => !key.startsWith("stet:")).sort())

// In these three, `madeAt` is when the press was made, whenever the page comes to hear of it.
export function tapAt(tab, { x, y }, madeAt = Date.now()) {
  const touch = (type, touchPoints) =>
    tab.command("Input.dispatchTouchEvent", { type, touchPoints, timestamp: madeAt / 1000 })
  return Promise.all([touch("touchStart", [{ x, y }]), touch("touchEnd", [])])
}

export const clickAt = (tab, { x, y }, madeAt = Date.now()) => Promise.all(
  ["mousePressed", "mouseReleased"].map(type => tab.command("Input.dispatchMouseEvent",
    { type, x, y, button: "left", clickCount: 1, timestamp: madeAt / 1000 })))

export const hitEnter = (tab, _, madeAt) => Promise.all(["keyDown", "keyUp"].map(
  type => tab.command("Input.dispatchKeyEvent",
    { type, key: "Enter", text: "\r", windowsVirtualKeyCode: 13, timestamp: madeAt / 1000 })))
