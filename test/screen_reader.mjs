#!/usr/bin/env node
// A screen reader clicks a key with no pointer, which a page test can't. So this does, in Chromium,
// and checks that the key goes down and comes up again by itself.
import assert from "node:assert"
import { inChromium } from "./support/chromium.mjs"

async function clickWithoutPointer({ run, close }) {
  const down = await run(`(async () => {
    const key = document.querySelector('[aria-label="G4"]')
    const pause = ms => new Promise(next => setTimeout(next, ms))
    key.click()
    await pause(0)
    const wasDown = key.classList.contains("down")
    await pause(1000)
    return [wasDown, key.classList.contains("down")].join()
  })()`)
  assert.equal(down.result.value, "true,false")
  await close()
}

await inChromium(inTab => inTab(clickWithoutPointer))
