#!/usr/bin/env node
// A contrast theme forces its own colors on the page, which a page test can't do. So this does, in
// Chromium, and reads what's drawn from pictures of the window.
import assert from "node:assert"
import { inChromium } from "./support/chromium.mjs"

const themes = { light: [255, 255, 255], dark: [0, 0, 0] }

function contrast(one, other) {
  const linear = level => level <= 10 ? level / 3295 : ((level / 255 + 0.055) / 1.055) ** 2.4
  const lightness = ([r, g, b]) => 0.2126 * linear(r) + 0.7152 * linear(g) + 0.0722 * linear(b) + 0.05
  return Math.max(lightness(one) / lightness(other), lightness(other) / lightness(one))
}

// This runs in the page. An element's `look` is the commonest color in its box. Its `ink` is the
// commonest among the pixels that change when it's hidden, leaving out the theme's background.
async function readInks(pictures, boxes) {
  const [shown, hidden] = await Promise.all(pictures.map(async picture => {
    const bitmap = await createImageBitmap(new Blob([Uint8Array.from(atob(picture), it => it.charCodeAt())]))
    const pen = new OffscreenCanvas(bitmap.width, bitmap.height).getContext("2d")
    pen.drawImage(bitmap, 0, 0)
    return pen
  }))
  const colors = (pen, { x, y, width, height }) => {
    const { data } = pen.getImageData(x, y, width + 1, height + 1)
    return Array.from({ length: data.length / 4 }, (_, i) => data.slice(4 * i, 4 * i + 3).join())
  }
  const commonest = all => [...Map.groupBy(all, it => it)]
    .sort((one, other) => other[1].length - one[1].length)[0]?.[0].split(",").map(Number)
  const [background] = colors(shown, { x: 0, y: 0, width: 0, height: 0 })
  return JSON.stringify(boxes.map(box => {
    const [after, before] = [colors(shown, box), colors(hidden, box)]
    const ink = commonest(after.filter((color, i) => color !== before[i] && color !== background))
    return { name: box.name, look: commonest(after), ink }
  }))
}

// Returns the classes, the look and the ink of each element that matches.
async function inks({ command, run, ask }, selector) {
  async function pictureWithout(hidden) {
    await run(`document.adoptedStyleSheets = [new CSSStyleSheet()]
      document.adoptedStyleSheets[0].replaceSync("* { transition: none !important } ${hidden} { opacity: 0 !important }")`)
    return (await command("Page.captureScreenshot", { optimizeForSpeed: true })).data
  }

  // The glow of the real sound never holds still for two pictures.
  const pictures = [await pictureWithout(".measured"), await pictureWithout(`.measured, ${selector}`)]
  const boxes = `[...document.querySelectorAll("${selector.replaceAll("::before", "")}")]
    .map(it => ({ name: it.getAttribute("class"), ...it.getBoundingClientRect().toJSON() }))`
  return JSON.parse(await ask(`(${readInks})(${JSON.stringify(pictures)}, ${boxes})`))
}

async function useTheme({ command }, theme) {
  const features = [{ name: "forced-colors", value: "active" }, { name: "prefers-color-scheme", value: theme }]
  await command("Emulation.setEmulatedMedia", { features })
  await command("Emulation.setDeviceMetricsOverride", { width: 1280, height: 800, deviceScaleFactor: 1, mobile: false })
}

// Three to one is what WCAG asks of a picture's parts.
function assertPlain(marks, theme) {
  for (const { name, ink } of marks) {
    assert.ok(ink && contrast(ink, themes[theme]) >= 3, `"${name}" is drawn in ${ink} in the ${theme} theme`)
  }
}

const distance = (one, other) => Math.hypot(...one.map((level, i) => level - other[i]))

function assertDistinct(marks, theme) {
  for (const one of marks) {
    for (const other of marks.filter(it => it !== one)) {
      assert.ok(distance(one.ink, other.ink) > 50, `"${one.name}" looks like "${other.name}" in the ${theme} theme`)
    }
  }
}

const openLesson = ({ run }, name) => run(`{
  const list = document.querySelector("select")
  list.value = "${name}"
  list.dispatchEvent(new Event("change", { bubbles: true }))
}`)

// Returns the bars' kinds, from left to right. Each must look like its own mark in the legend.
async function checkChart(tab, theme, selectors = [".bar"]) {
  const [legend, bars] = [await inks(tab, ".legend li::before"), []]
  for (const selector of selectors) bars.push(...await inks(tab, selector))
  assertPlain([...bars, ...legend], theme)
  assertDistinct(legend, theme)
  return bars.map(({ name, ink }) => {
    const nearest = legend.toSorted((one, other) => distance(one.ink, ink) - distance(other.ink, ink))[0]
    assert.equal(name.replace("bar ", ""), nearest.name)
    return nearest.name
  })
}

async function checkViews(tab, theme) {
  await tab.click(".latch")
  for (const view of [1, 2, 3]) {
    await tab.click(`[role=tab]:nth-child(${view})`)
    await openLesson(tab, "moon")
    assert.deepEqual(await checkChart(tab, theme), Array(7).fill("direct"))
    await openLesson(tab, "folding")
    assert.deepEqual((await checkChart(tab, theme)).slice(0, 2), ["direct", "folded"])
    await openLesson(tab, "brass")
    await tab.click(".segmented button")
    assert.equal((await checkChart(tab, theme))[0], "both")
  }

  // Follow draws a crowd of bars as a few paths.
  await openLesson(tab, "gong")
  await tab.click(".segmented button")
  await tab.awaitAnswer("document.querySelector('.sketch') !== null", true)
  const paths = [".sketch .direct", ".sketch .folded:not(.ghosts)"]
  assert.deepEqual(await checkChart(tab, theme, paths), ["direct", "folded"])
}

async function checkKeysAndNeedle(tab, theme) {
  await tab.key("keyDown", "a")
  await tab.awaitReading("C4 261.6 Hz, on the key")
  const [needle] = await inks(tab, ".needle")
  assertPlain([{ ...needle, ink: needle.look }], theme)
  assert.ok(Math.abs((await tab.middleOf(".needle")).x - (await tab.middleOf(".home")).x) < 2)

  // These are C4 and C♯4, which are down, and D4 and D♯4, which aren't.
  await tab.key("keyDown", "w")
  const [whiteDown, blackDown, white, black] = (await inks(tab, ".key:nth-child(-n+4)")).map(it => it.look)
  assert.ok(contrast(white, black) >= 7 && white[1] > black[1], `the keys are ${white} and ${black}`)
  for (const down of [whiteDown, blackDown]) {
    for (const up of [white, black]) assert.ok(contrast(down, up) >= 3, `${down} is down, and ${up} is up`)
  }

  for (const letter of "aw") await tab.key("keyUp", letter)
}

await inChromium(async inTab => {
  for (const theme in themes) {
    await inTab(async tab => {
      await useTheme(tab, theme)
      await openLesson(tab, "moon")
      await checkKeysAndNeedle(tab, theme)
      await checkViews(tab, theme)
      await tab.close()
    })
  }
})
