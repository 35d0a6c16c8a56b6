#!/usr/bin/env node
// With forced colors, as in Windows' contrast themes, the screen's own pixels still tell the truth.
import { withChromium } from "./support/chromium.mjs"

const contrast = (one, other) => (Math.max(one, other) + 0.05) / (Math.min(one, other) + 0.05)
const median = pixels => pixels.toSorted((one, other) => one - other)[pixels.length >> 1]

// The share of some pixels that stand out from the ground that they're on.
const inked = (pixels, ground, least = 3) =>
  pixels.filter(it => contrast(it, ground) >= least).length / pixels.length

// The part of a box that's `size` pixels square, round a point that's given in shares of the box.
const patch = (box, across, down, size) => ({
  x: box.x + box.width * across - size / 2,
  y: box.y + box.height * down - size / 2,
  width: size,
  height: size,
})

// Places on the shafts of 1a's arrows in pool 7, as shares of the close-up's picture.
const arrows = {
  "Ash's before": [0.24, 0.36],
  "Ash's after": [0.325, 0.755],
  "Fern's after": [0.74, 0.5],
}

async function checkCloseUp(tab, ground, expect) {
  const bars = await tab.brightness(await tab.boxes(".bar span"))
  expect(bars.length === 2 && bars.every(it => inked(it, ground) > 0.5), "both bars show")

  const [picture] = await tab.boxes(".plate canvas")
  for (const [name, [across, down]] of Object.entries(arrows)) {
    const [pixels] = await tab.brightness([patch(picture, across, down, 8)])
    expect(inked(pixels, median(pixels)) > 0.05, `${name} arrow shows`)
  }

  const [label] = await tab.boxes(".row-link[aria-current=true]")
  const [pixels] = await tab.brightness([patch(label, 0.5, 0.5, 12)])
  expect(inked(pixels, median(pixels), 4.5) > 0.1, "the chosen bump's label can be read")
}

// A star that's won is solid, and one that isn't has just its outline.
async function checkStars(tab, ground, won, expect) {
  const stars = await tab.boxes(".stars span")
  const middles = await tab.brightness(stars.map(it => patch(it, 0.5, 0.53, 6)))
  const looks = middles.map(it => inked(it, ground)).join()
  expect(looks === [1, 2, 3].map(star => Number(star <= won)).join(), `just ${won} stars are solid`)
  const wholes = await tab.brightness(stars)
  expect(wholes.every(it => inked(it, ground) > 0.03), "all three stars show")
}

await withChromium(async open => {
  for (const [theme, ground] of [["light", 1], ["dark", 0]]) {
    function expect(isTrue, rule) {
      if (isTrue) return
      console.error(`In the ${theme} theme, it's false that ${rule}.`)
      process.exitCode = 1
    }

    const media = {
      "forced-colors": "active",
      "prefers-color-scheme": theme,
      "prefers-reduced-motion": "reduce",
    }

    const wrong = await open("/?pool=7", media)
    await wrong.click("Slide")
    await checkCloseUp(wrong, ground, expect)
    for (const label of ["Lift the lids", "Lift them"]) await wrong.click(label)
    await checkStars(wrong, ground, 0, expect)

    const right = await open("/?pool=7", media)
    for (const label of ["Slide", "Aim Gold", "Slide", "Aim Gold", "Slide"]) await right.click(label)
    for (const label of ["Brick: 5", "Cobalt: 2", "Damson: 6", "Ember: 6", "Fern: 2", "Gold: 1"]) {
      await right.click(label)
    }

    await right.click("Lift the lids")
    await checkStars(right, ground, 2, expect)
  }
})
