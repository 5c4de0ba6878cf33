#!/usr/bin/env node
// While one of the browser's own lists is open, the page isn't told which keys come up. A page test
// never opens one, so this does, in Chromium, and checks that no note sticks.
import assert from "node:assert"
import { setTimeout as sleep } from "node:timers/promises"
import { inChromium } from "./support/chromium.mjs"

const lit = "[...document.querySelectorAll('.key.down')].map(it => it.ariaLabel).join()"
const isOpen = "document.querySelector('select:open') !== null"
const silence = "Play a key, and it listens to the real sound."

async function letGoInLessonList(tab, { isHeld, chooses }) {
  if (isHeld) await tab.click(".latch")
  await tab.key("keyDown", "a")
  await tab.awaitReading("C4 261.6 Hz, on the key")
  await tab.click("select")
  await tab.awaitAnswer(isOpen, true)
  await tab.key("keyUp", "a")
  if (chooses) await tab.press("ArrowDown", 40)
  await (chooses ? tab.press("Enter", 13, { text: "\r" }) : tab.press("Escape", 27))
  await tab.awaitAnswer(isOpen, false)
  assert.equal(await tab.ask("document.querySelector('select').value"), chooses ? "planet" : "welcome")
  assert.equal(await tab.ask(lit), isHeld ? "C4" : "")
  if (isHeld) await sleep(500)
  await tab.awaitReading(isHeld ? "C4 261.6 Hz, on the key" : silence)
  await tab.key("keyDown", "g")
  await tab.awaitReading("G4 392.0 Hz, on the key")
  await tab.close()
}

await inChromium(async inTab => {
  for (const isHeld of [false, true]) {
    for (const chooses of [false, true]) await inTab(tab => letGoInLessonList(tab, { isHeld, chooses }))
  }
})
