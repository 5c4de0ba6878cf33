#!/usr/bin/env node
// A browser limits how often the address may change, which a page test doesn't. So this makes a burst
// of edits in Chromium, and checks that a link and Back both have the last of them.
import assert from "node:assert"
import { inChromium } from "./support/chromium.mjs"

async function copyAfterBurst({ run }) {
  const copied = await run(`new Promise(async resolve => {
    navigator.clipboard.writeText = async text => resolve(text)
    const labels = [...Array(40).fill(["Speed Rose up", "Undo"]).flat(), "Slow Rose down", "Copy a link"]
    for (const label of labels) {
      document.querySelector(\`[aria-label="\${label}"]\`).click()
      await new Promise(next => setTimeout(next, 10))
    }
  })`)
  assert.match(copied.result.value, /rose-moon-7%2F5-22/)
}

// The last edit hasn't reached the address bar yet when the lesson is opened.
async function goBackAfterBurst({ run, pressIn, awaitAnswer }) {
  const state = `[
    document.querySelector("select").value,
    document.querySelector("[type=range]").value,
    new URLSearchParams(location.search).get("system").split("_")[0],
    history.length,
  ].join(" ")`
  for (let i = 0; i < 30; i++) {
    await pressIn("Azure's orbit", "ArrowLeft", 37)
    await pressIn("Azure's orbit", "ArrowRight", 39)
  }

  await pressIn("Azure's orbit", "ArrowRight", 39)
  await pressIn("Lesson", "ArrowDown", 40)
  await awaitAnswer(state, "planet 40 azure-planet-1-40 2")
  await run("history.back()")
  await awaitAnswer(state, "welcome 46 azure-planet-1-46 2")
  await run("history.forward()")
  await awaitAnswer(state, "planet 40 azure-planet-1-40 2")
}

await inChromium(async inTab => {
  await inTab(copyAfterBurst)
  await inTab(goBackAfterBurst)
})
