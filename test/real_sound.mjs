#!/usr/bin/env node
// A page test has no audio thread. So this plays the built site in Chromium, and reads what the
// page makes of the real Web Audio output.
import { inChromium } from "./support/chromium.mjs"

// A context that doesn't ask for a sample rate gets the device's. This pretends that's another.
const onDeviceAt = rate => `AudioContext = class extends AudioContext {
  constructor(options) { super({ ...options, sampleRate: options?.sampleRate ?? ${rate} }) }
}`

async function play({ run, key, awaitReading, close }, deviceRate) {
  await run(onDeviceAt(deviceRate))
  await key("keyDown", "h")
  await awaitReading("A4 440.0 Hz, on the key")
  await run("document.querySelector('[role=switch]').click()")
  await awaitReading("A3 220.0 Hz, 12 semitones below the key")
  await key("keyUp", "h")
  for (const letter of "zza") await key("keyDown", letter)
  await awaitReading("C1 32.7 Hz, 12 semitones below the key")
  await key("keyUp", "a")
  await awaitReading("Play a key, and it listens to the real sound.")
  await close()
}

// The moon falls to its rest, which leaves five bars. The glow shows that the audio thread has
// followed it, since full orbits would reach to ×9.
async function followShape({ run, key, awaitAnswer, awaitReading, close }) {
  const readout = "document.querySelector('.readout').textContent"
  const glowPastSixth = `[...document.querySelector(".measured polygon").points]
    .some(point => point.x > 25 + 72 * 6 / 16 && point.y < 100)`
  await run("document.querySelector('[role=tab]:last-child').click()")
  await key("keyDown", "a")
  await awaitAnswer(readout, "5 overtones, 3 with a folded part")
  await awaitReading("C4 261.6 Hz, on the key")
  await awaitAnswer(glowPastSixth, false)
  await key("keyUp", "a")
  await awaitAnswer("document.querySelector('#spectrum-title').textContent", "Predicted for C4")
  await close()
}

// With retuning off, each planet is heard at its own speed when the other is muted.
async function mutePlanets({ run, key, awaitReading, close }) {
  const mute = name => run(`document.querySelector('[aria-label="Mute ${name}"]').click()`)
  await key("keyDown", "h")
  await awaitReading("A4 440.0 Hz, on the key")
  await mute("Azure")
  await awaitReading("A5 880.0 Hz, 12 semitones above the key")
  await mute("Rose")
  await awaitReading("Play a key, and it listens to the real sound.")
  await mute("Azure")
  await awaitReading("A4 440.0 Hz, on the key")
  await close()
}

await inChromium(async inTab => {
  for (const rate of [44_100, 192_000]) await inTab(tab => play(tab, rate))
  await inTab(followShape, "?system=azure-planet-1-50_rose-moon-1-40-20-30-25")
  await inTab(mutePlanets, "?system=azure-planet-1-50_rose-planet-2-50&retune=off")
})
