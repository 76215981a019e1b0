#!/usr/bin/env node
// Plays two nights on the built site, going by screenshots. A page test can read only the canvas's
// own pixels, so it would miss a style that flips, tints, hides or covers what the player sees.
import assert from "node:assert/strict"
import { withChromium } from "./helpers/chromium.mjs"
import { waitFor } from "./helpers/page.mjs"
import { choose, clickOn, watchUntil } from "./helpers/stepped.mjs"

// Between them, these nights have all eight designs.
const games = [
  { night: 77, screen: { width: 390, height: 800, pixelRatio: 2 } },
  { night: 9, screen: { width: 1600, height: 900, pixelRatio: 1 } },
]

// This runs in the page. For each tube of each choice, it reads the screenshot where the tube
// should be in its upright picture, and where it should be in the puddle, upside down.
async function lookAt(screenshot) {
  const bytes = Uint8Array.from(atob(screenshot), letter => letter.charCodeAt(0))
  const image = await createImageBitmap(new Blob([bytes]))
  const pen = new OffscreenCanvas(image.width, image.height).getContext("2d")
  pen.drawImage(image, 0, 0)
  const { data } = pen.getImageData(0, 0, image.width, image.height)
  const colorAt = (box, across, down) => {
    const x = Math.floor((box.x + box.width / 2 + across) * devicePixelRatio)
    const y = Math.floor((box.y + box.height / 2 + down) * devicePixelRatio)
    return [0, 1, 2].map(channel => data[4 * (y * image.width + x) + channel])
  }

  const street = document.querySelector(".street").getBoundingClientRect()
  const zoom = street.height / 560
  return [...document.querySelectorAll(".choice .sign")].map(picture => {
    const box = picture.getBoundingClientRect()
    const scale = box.width / 6100
    return [...picture.querySelectorAll(".glass")].map(glass => {
      const points = Array.from({ length: 20 },
        (_, i) => glass.getPointAtLength(glass.getTotalLength() * (i + 0.5) / 20))
      return {
        color: glass.parentNode.getAttribute("stroke").match(/\d+/g).map(Number),
        pictured: points.map(({ x, y }) => colorAt(box, x * scale, y * scale)),
        reflected: points.map(({ x, y }) => colorAt(street, x / 10 * zoom, (80 - y / 10) * zoom)),
        // A tube's core is white, so its color is read at the edge of its glass.
        edges: points.flatMap(({ x, y }) => [[-3, 0], [3, 0], [0, -3], [0, 3]].map(
          ([across, down]) => colorAt(street, (x / 10 + across) * zoom, (80 - y / 10 + down) * zoom))),
      }
    })
  })
}

const share = (items, test) => items.filter(test).length / items.length
const mixed = colors => [0, 1, 2].map(i => colors.reduce((sum, color) => sum + color[i], 0))
const hue = ([r, g, b]) => Math.atan2(Math.sqrt(3) * (g - b), 2 * r - g - b) * 180 / Math.PI
const hueGap = (a, b) => 180 - Math.abs(180 - Math.abs(hue(a) - hue(b)))

// Tubes cross and touch, so a few of a tube's points may be in another one's color.
const isPictured = ({ color, pictured }) =>
  share(pictured, seen => seen.every((level, i) => Math.abs(level - color[i]) < 30)) >= 0.75

// The reflection is so bright that it washes out, which turns a hue by as much as 30 degrees.
const isReflected = ({ color, reflected, edges }) =>
  reflected.every(seen => Math.max(...seen) > 180) && hueGap(mixed(edges), color) < 40

async function playRound(tab, name) {
  // This is the calmest water.
  await watchUntil(tab, 17_950, { frameGapMs: 500 })
  await tab.run(() => Promise.all(document.getAnimations().map(fade => fade.finished)))
  const choices = await tab.run(lookAt, await tab.screenshot())
  for (const [i, tubes] of choices.entries()) {
    assert(tubes.every(isPictured), `${name}: choice ${i + 1} doesn't look as it should`)
  }

  // The shore cuts off some of the tubes that every choice has. The last five are the details.
  const matches = choices.filter(tubes => tubes.slice(-5).every(isReflected))
  assert.equal(matches.length, 1, `${name}: ${matches.length} choices match the puddle`)
  await choose(tab, choices.indexOf(matches[0]) + 1)
  assert.equal((await waitFor(tab, ".verdict h2")).text, "You read it! +286", name)
  await clickOn(tab, ".replaying .primary")
}

const errors = await withChromium(process.env.SITE, async openTab => {
  for (const { night, screen } of games) {
    const tab = await openTab(`/?night=${night}`, screen)
    await clickOn(tab, ".welcome .primary")
    for (let sign = 1; sign <= 6; sign++) await playRound(tab, `Night ${night}, sign ${sign}`)
    assert.equal((await waitFor(tab, ".total")).text, "1,716")
  }
})
assert.deepEqual(errors, [])
