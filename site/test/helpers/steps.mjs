// The steps of playing, for the scripts.

export async function showFrames(tab, gapsMs) {
  for (const gap of gapsMs) await tab.run(gap => showFrame(gap), gap)
}

// Waits for an element, while the game's clock stands still, and gives its text and its middle.
export function find(tab, selector) {
  return tab.run(async selector => {
    while (!document.querySelector(selector)) {
      await showFrame(0)
      await new Promise(resolve => setTimeout(resolve, 20))
    }
    await showFrame(0)
    const element = document.querySelector(selector)
    const { x, y, width, height } = element.getBoundingClientRect()
    return { text: element.textContent, x: x + width / 2, y: y + height / 2 }
  }, selector)
}

export async function click(tab, selector) {
  const { x, y } = await find(tab, selector)
  await tab.click(x, y)
}

// What the game has saved, without the note that Stet keeps of its own build.
export const saves = tab => tab.run(
  () => Object.entries(localStorage).filter(([key]) => !key.startsWith("stet:")).sort())
