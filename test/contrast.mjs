#!/usr/bin/env node
// A contrast theme forces its own colors on the page, which a page test can't do. So this does, in
// Chromium, and reads what's drawn from pictures of the window.
import assert from "node:assert"
import { inChromium } from "./support/chromium.mjs"

const lessons = { 3: "azure-planet-4-30_rose-moon-1-6" }
const themes = { light: [255, 255, 255], dark: [0, 0, 0] }

function contrast(one, other) {
  const linear = level => level <= 10 ? level / 3295 : ((level / 255 + 0.055) / 1.055) ** 2.4
  const lightness = ([r, g, b]) => 0.2126 * linear(r) + 0.7152 * linear(g) + 0.0722 * linear(b) + 0.05
  return Math.max(lightness(one) / lightness(other), lightness(other) / lightness(one))
}

// This runs in the page. An element's ink is the commonest color among the pixels of its box that
// change when it's hidden, or null if none does.
async function readInks(pictures, boxes) {
  const [shown, hidden] = await Promise.all(pictures.map(async picture => {
    const bitmap = await createImageBitmap(new Blob([Uint8Array.from(atob(picture), it => it.charCodeAt())]))
    const pen = new OffscreenCanvas(bitmap.width, bitmap.height).getContext("2d")
    pen.drawImage(bitmap, 0, 0)
    return pen
  }))
  return JSON.stringify(boxes.map(({ name, x, y, width, height }) => {
    const [after, before] = [shown, hidden].map(pen => pen.getImageData(x, y, width + 1, height + 1).data)
    const counts = new Map()
    for (let i = 0; i < after.length; i += 4) {
      const color = after.slice(i, i + 3).join()
      if (color !== before.slice(i, i + 3).join()) counts.set(color, (counts.get(color) ?? 0) + 1)
    }
    const commonest = [...counts].sort((one, other) => other[1] - one[1])[0]
    return { name, ink: commonest?.[0].split(",").map(Number) ?? null }
  }))
}

// Returns the classes and the ink of each element that matches.
async function inks({ command, run, ask }, selector) {
  const picture = async () => (await command("Page.captureScreenshot", { optimizeForSpeed: true })).data
  const boxes = await ask(`JSON.stringify([...document.querySelectorAll("${selector.replaceAll("::before", "")}")]
    .map(it => ({ name: it.getAttribute("class"), ...it.getBoundingClientRect().toJSON() })))`)
  const shown = await picture()
  await run(`document.adoptedStyleSheets = [new CSSStyleSheet()]
    document.adoptedStyleSheets[0].replaceSync("${selector} { opacity: 0 !important; transition: none !important }")`)
  const hidden = await picture()
  await run("document.adoptedStyleSheets = []")
  return JSON.parse(await ask(`(${readInks})(${JSON.stringify([shown, hidden])}, ${boxes})`))
}

async function useTheme({ command }, theme) {
  const features = [{ name: "forced-colors", value: "active" }, { name: "prefers-color-scheme", value: theme }]
  await command("Emulation.setEmulatedMedia", { features })
  await command("Emulation.setDeviceMetricsOverride", { width: 1280, height: 800, deviceScaleFactor: 1, mobile: false })
}

// Three to one is what WCAG asks of a picture's parts.
function assertPlain(marks, theme) {
  for (const { name, ink } of marks) {
    assert.ok(ink && contrast(ink, themes[theme]) >= 3, `"${name}" is drawn in ${ink} in the ${theme} theme`)
  }
}

async function countBars(tab, theme) {
  await useTheme(tab, theme)
  const bars = await inks(tab, ".bar")
  assert.equal(bars.length, 7)
  assertPlain(bars, theme)
  await tab.close()
}

await inChromium(async inTab => {
  for (const theme in themes) {
    await inTab(tab => countBars(tab, theme), `?system=${lessons[3]}`)
  }
})
