#!/usr/bin/env node
// While one of the browser's own lists is open, the page isn't told which keys come up. A page test
// never opens one, so this does, in Chromium, and checks that no note sticks.
import assert from "node:assert"
import { setTimeout as sleep } from "node:timers/promises"
import { inChromium } from "./support/chromium.mjs"

const lit = "[...document.querySelectorAll('.key.down')].map(it => it.ariaLabel).join()"
const isOpen = "document.querySelector('select:open') !== null"
const silence = "Play a key, and it listens to the real sound."

async function letGoInLessonList(tab, { isHeld, chooses }) {
  if (isHeld) await tab.click(".latch")
  await tab.key("keyDown", "a")
  await tab.awaitReading("C4 261.6 Hz, on the key")
  await tab.click("select")
  await tab.awaitAnswer(isOpen, true)
  await tab.key("keyUp", "a")
  if (chooses) await tab.press("ArrowDown", 40)
  await (chooses ? tab.press("Enter", 13, { text: "\r" }) : tab.press("Escape", 27))
  await tab.awaitAnswer(isOpen, false)
  assert.equal(await tab.ask("document.querySelector('select').value"), chooses ? "planet" : "welcome")
  assert.equal(await tab.ask(lit), isHeld ? "C4" : "")
  if (isHeld) await sleep(500)
  await tab.awaitReading(isHeld ? "C4 261.6 Hz, on the key" : silence)
  await tab.key("keyDown", "g")
  await tab.awaitReading("G4 392.0 Hz, on the key")
  await tab.close()
}

const alt = { modifiers: 1 }

async function tapBesideAnother({ command, middleOf }, list) {
  const [resting, tapping] = [{ x: 2, y: 2, id: 1 }, { ...await middleOf(list), id: 2 }]
  const touch = (type, ...touchPoints) => command("Input.dispatchTouchEvent", { type, touchPoints })
  await touch("touchStart", resting)
  await touch("touchStart", resting, tapping)
  await touch("touchEnd", tapping)
  await touch("touchMove", { ...resting, y: 40 })
  await touch("touchEnd")
}

// All that might open a list. Which of them do is up to the browser.
const ways = {
  "a click": (tab, list) => tab.click(list),
  "a second finger": tapBesideAnother,
  "Space": tab => tab.press(" ", 32, { text: " " }),
  "Enter": tab => tab.press("Enter", 13, { text: "\r" }),
  "F4": tab => tab.press("F4", 115),
  "Alt+Down": tab => tab.press("ArrowDown", 40, alt),
  "Alt+Up": tab => tab.press("ArrowUp", 38, alt),
  "Down": tab => tab.press("ArrowDown", 40),
  "Up": tab => tab.press("ArrowUp", 38),
  "Home": tab => tab.press("Home", 36),
}

// A held key carries on unless the list opens, and either way it ends once it's let go.
async function tryEachWay(tab, opener, list) {
  await tab.command("Emulation.setTouchEmulationEnabled", { enabled: true, maxTouchPoints: 2 })
  for (const [name, take] of Object.entries(ways)) {
    await tab.key("keyDown", "a")
    if (opener) await tab.click(opener)
    await tab.run(`document.querySelector("${list}").focus()`)
    assert.equal(await tab.ask(lit), "C4")
    await take(tab, list)
    const opened = await tab.ask(isOpen)
    if (name.startsWith("a ")) assert.ok(opened, `${name} should open ${list}`)
    if (!opened) assert.equal(await tab.ask(lit), "C4", `${name} in ${list} ended the note`)
    await tab.key("keyUp", "a")
    if (opened) await tab.press("Escape", 27)
    await tab.awaitAnswer(isOpen, false)
    assert.equal(await tab.ask(lit), "", `a note stuck after ${name} in ${list}`)
    if (opener) await tab.click("dialog header button")
  }

  await tab.close()
}

await inChromium(async inTab => {
  for (const isHeld of [false, true]) {
    for (const chooses of [false, true]) await inTab(tab => letGoInLessonList(tab, { isHeld, chooses }))
  }

  await inTab(tab => tryEachWay(tab, null, ".tour select"))
  await inTab(tab => tryEachWay(tab, ".spectrum header > button", "dialog label:not(.table-order) select"))
})
