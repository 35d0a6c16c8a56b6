#!/usr/bin/env node
// With forced colors, as in Windows' contrast themes, the screen's own pixels still tell the truth.
import { withChromium } from "./support/chromium.mjs"

const contrast = (one, other) => (Math.max(one, other) + 0.05) / (Math.min(one, other) + 0.05)
const median = pixels => pixels.toSorted((one, other) => one - other)[pixels.length >> 1]

// The share of some pixels that stand out from the ground that they're on.
const inked = (pixels, ground, least = 3) =>
  pixels.filter(it => contrast(it, ground) >= least).length / pixels.length

// The part of a box that's `size` pixels square, round a point that's given in shares of the box.
const patch = (box, across, down, size) => ({
  x: box.x + box.width * across - size / 2,
  y: box.y + box.height * down - size / 2,
  width: size,
  height: size,
})

// Places on the shafts of 1a's arrows in pool 7, as shares of the close-up's picture.
const arrows = {
  "Ash's before": [0.24, 0.36],
  "Ash's after": [0.325, 0.755],
  "Fern's after": [0.74, 0.5],
}

async function checkCloseUp(tab, ground, expect) {
  const bars = await tab.brightness(await tab.boxes(".bar span"))
  expect(bars.length === 2 && bars.every(it => inked(it, ground) > 0.5), "both bars show")

  const [picture] = await tab.boxes(".plate canvas")
  for (const [name, [across, down]] of Object.entries(arrows)) {
    const [pixels] = await tab.brightness([patch(picture, across, down, 8)])
    expect(inked(pixels, median(pixels)) > 0.05, `${name} arrow shows`)
  }

  const [label] = await tab.boxes(".row-link[aria-current=true]")
  const [pixels] = await tab.brightness([patch(label, 0.5, 0.5, 12)])
  expect(inked(pixels, median(pixels), 4.5) > 0.1, "the chosen bump's label can be read")
}

// A star that's won is solid, and one that isn't has just its outline.
async function checkStars(tab, ground, won, expect) {
  const stars = await tab.boxes(".stars span")
  const middles = await tab.brightness(stars.map(it => patch(it, 0.5, 0.53, 6)))
  const looks = middles.map(it => inked(it, ground)).join()
  expect(looks === [1, 2, 3].map(star => Number(star <= won)).join(), `just ${won} stars are solid`)
  const wholes = await tab.brightness(stars)
  expect(wholes.every(it => inked(it, ground) > 0.03), "all three stars show")
}

// Each piece of text on the page, but for those of disabled controls, which are meant to be faint.
function findWords() {
  const walker = document.createTreeWalker(document.querySelector(".page"), NodeFilter.SHOW_TEXT)
  const found = []
  while (walker.nextNode()) {
    const { data, parentElement } = walker.currentNode
    const range = new Range()
    range.selectNode(walker.currentNode)
    const box = range.getClientRects()[0]?.toJSON()
    const isLeftOut = parentElement.closest(":disabled, select, .sr-only")
    if (data.trim() && box?.width > 1 && !isLeftOut) found.push({ words: data, box })
  }

  return found
}

async function checkAllWords(tab, expect) {
  const found = await tab.run(findWords)
  const seen = await tab.brightness(found.map(it => it.box))
  expect(found.length > 50, "the page has its words")
  found.forEach(({ words }, at) => {
    expect(inked(seen[at], median(seen[at]), 4.5) > 0, `"${words}" can be read`)
  })
}

// How much ink each thing has that's drawn without words. A canvas may bring its own ground.
async function inkOfPictures(tab) {
  const paper = median((await tab.brightness(await tab.boxes(".counts h2")))[0])
  const canvases = await tab.brightness(await tab.boxes(".paper canvas"))
  const others = await tab.brightness(await tab.boxes(".paper :is(svg, span:empty:not(.course))"))
  return [...canvases.map(it => inked(it, median(it), 2)), ...others.map(it => inked(it, paper, 2))]
}

async function checkAllPictures(tab, ordinary, expect) {
  const [forced, usual] = [await inkOfPictures(tab), await inkOfPictures(ordinary)]
  expect(forced.length > 0 && forced.length === usual.length, "the page has its pictures")
  usual.forEach((share, at) => {
    expect(forced[at] >= 0.7 * share, `picture ${at + 1} has about as much ink as usual`)
  })
}

// Whatever is chosen or won looks plainly different once that's taken from it.
async function checkAllStates(tab, expect) {
  const selector = "[aria-pressed=true], [aria-current=true], :checked + span, .stars .won"
  const boxes = await tab.boxes(selector)
  const before = await tab.brightness(boxes)
  const names = await tab.run(selector => [...document.querySelectorAll(selector)].map(it => {
    for (const name of ["aria-pressed", "aria-current"]) it.removeAttribute(name)
    if (it.previousSibling?.checked) it.previousSibling.checked = false
    it.classList.remove("won")
    return it.ariaLabel ?? it.textContent
  }), selector)

  const after = await tab.brightness(boxes)
  names.forEach((name, at) => {
    const changed = before[at].filter((it, pixel) => contrast(it, after[at][pixel]) >= 1.5)
    expect(changed.length > 0.08 * before[at].length, `"${name}" looks chosen or won`)
  })
}

async function play(tab, labels) {
  for (const label of labels) await tab.click(label)
  return tab
}

await withChromium(async open => {
  for (const [theme, ground] of [["light", 1], ["dark", 0]]) {
    function expect(isTrue, rule) {
      if (isTrue) return
      console.error(`In the ${theme} theme, it's false that ${rule}.`)
      process.exitCode = 1
    }

    const media = {
      "forced-colors": "active",
      "prefers-color-scheme": theme,
      "prefers-reduced-motion": "reduce",
    }

    const wrong = await play(await open("/?pool=7", media), ["Slide"])
    await checkCloseUp(wrong, ground, expect)
    await play(wrong, ["Lift the lids", "Lift them"])
    await checkStars(wrong, ground, 0, expect)

    const right = await play(await open("/?pool=7", media), [
      "Slide", "Aim Gold", "Slide", "Aim Gold", "Slide",
      "Brick: 5", "Cobalt: 2", "Damson: 6", "Ember: 6", "Fern: 2", "Gold: 1", "Lift the lids",
    ])
    await checkStars(right, ground, 2, expect)

    const moves = ["Slide", "Fern: 0", "Aim Gold"]
    const midway = await play(await open("/?pool=7", media), moves)
    const unforced = { ...media, "forced-colors": "none" }
    const ordinary = await play(await open("/?pool=7", unforced), moves)
    await checkAllPictures(midway, ordinary, expect)
    for (const tab of [midway, right]) {
      await checkAllWords(tab, expect)
      await checkAllStates(tab, expect)
    }
  }
})
