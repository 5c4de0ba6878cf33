#!/usr/bin/env node
// A page test has no audio thread. So this plays the built site in Chromium, and reads what the
// pitch finder hears from the real Web Audio output. Nor does a page test limit how often the
// address changes, so this also copies a link, and goes Back from a lesson, after a burst of edits.
// And it clicks a key with no pointer, as a screen reader does, which a page test can't. It follows a
// shaped note too, by the browser's own clocks, and mutes a planet under a held note.
import assert from "node:assert"
import { spawn, spawnSync } from "node:child_process"
import { once } from "node:events"
import { mkdtempSync, readFile, rmSync, writeFileSync } from "node:fs"
import { createServer } from "node:http"
import { tmpdir } from "node:os"
import { extname, join } from "node:path"
import { setTimeout as sleep } from "node:timers/promises"

const chromium = [process.env.CHROME_PATH, "chromium", "chromium-browser", "google-chrome"]
  .find(name => name && spawnSync(name, ["--version"]).status === 0)
if (!chromium) {
  writeFileSync(process.env.SKIP_FILE, "Chromium isn't installed.")
  process.exit(0)
}

async function serve(folder) {
  const types = { ".html": "text/html", ".js": "text/javascript", ".svg": "image/svg+xml" }
  const server = createServer((request, response) => {
    const { pathname } = new URL(request.url, "file:///")
    const file = join(folder, pathname === "/" ? "index.html" : pathname)
    readFile(file, (error, body) => {
      response.writeHead(error ? 404 : 200, { "content-type": types[extname(file)] ?? "text/plain" })
      response.end(body)
    })
  })
  await once(server.listen(0, "127.0.0.1").unref(), "listening")
  return `http://127.0.0.1:${server.address().port}/`
}

// Returns a function that sends one command of the DevTools protocol, and awaits its answer.
function connect(browser) {
  const waiting = []
  let unread = ""
  browser.stdio[4].setEncoding("utf8").on("data", text => {
    const replies = (unread + text).split("\0")
    unread = replies.pop()
    for (const reply of replies.map(it => JSON.parse(it))) waiting[reply.id]?.(reply.result)
  })
  return (method, params, sessionId) => new Promise(resolve => {
    const id = waiting.push(resolve) - 1
    browser.stdio[3].write(JSON.stringify({ id, method, params, sessionId }) + "\0")
  })
}

// A context that doesn't ask for a sample rate gets the device's. This pretends that's another.
const onDeviceAt = rate => `AudioContext = class extends AudioContext {
  constructor(options) { super({ ...options, sampleRate: options?.sampleRate ?? ${rate} }) }
}`

async function open(send, url) {
  const { targetId } = await send("Target.createTarget", { url })
  const { sessionId } = await send("Target.attachToTarget", { targetId, flatten: true })
  const run = expression => send("Runtime.evaluate", { expression, awaitPromise: true }, sessionId)
  const key = (type, key) =>
    send("Input.dispatchKeyEvent", { type, key, code: `Key${key.toUpperCase()}` }, sessionId)
  async function pressIn(label, key, windowsVirtualKeyCode) {
    await run(`document.querySelector(\`[aria-label="${label}"]\`).focus()`)
    for (const type of ["keyDown", "keyUp"]) {
      await send("Input.dispatchKeyEvent", { type, key, windowsVirtualKeyCode }, sessionId)
    }
  }

  async function awaitAnswer(question, expected) {
    console.log(`Waiting for "${expected}"`)
    while ((await run(question))?.result?.value !== expected) await sleep(100, null, { ref: false })
  }

  const awaitReading = text => awaitAnswer("document.querySelector('.reading')?.textContent", text)
  await awaitReading("Play a key, and it listens to the real sound.")
  const close = () => send("Target.closeTarget", { targetId })
  return { run, key, pressIn, awaitAnswer, awaitReading, close }
}

async function play({ run, key, awaitReading, close }, deviceRate) {
  await run(onDeviceAt(deviceRate))
  await key("keyDown", "h")
  await awaitReading("A4 440.0 Hz, on the key")
  await run("document.querySelector('[role=switch]').click()")
  await awaitReading("A3 220.0 Hz, 12 semitones below the key")
  await key("keyUp", "h")
  for (const letter of "zza") await key("keyDown", letter)
  await awaitReading("C1 32.7 Hz, 12 semitones below the key")
  await key("keyUp", "a")
  await awaitReading("Play a key, and it listens to the real sound.")
  await close()
}

// The moon falls to its rest, which leaves five bars. The glow shows that the audio thread has
// followed it, since full orbits would reach to ×9.
async function followShape({ run, key, awaitAnswer, awaitReading, close }) {
  const readout = "document.querySelector('.readout').textContent"
  const glowPastSixth = `[...document.querySelector(".measured polygon").points]
    .some(point => point.x > 25 + 72 * 6 / 16 && point.y < 100)`
  await run("document.querySelector('[role=tab]:last-child').click()")
  await key("keyDown", "a")
  await awaitAnswer(readout, "5 overtones, 3 with a folded part")
  await awaitReading("C4 261.6 Hz, on the key")
  await awaitAnswer(glowPastSixth, false)
  await key("keyUp", "a")
  await awaitAnswer("document.querySelector('#spectrum-title').textContent", "Predicted for C4")
  await close()
}

// With retuning off, each planet is heard at its own speed when the other is muted.
async function mutePlanets({ run, key, awaitReading, close }) {
  const mute = name => run(`document.querySelector('[aria-label="Mute ${name}"]').click()`)
  await key("keyDown", "h")
  await awaitReading("A4 440.0 Hz, on the key")
  await mute("Azure")
  await awaitReading("A5 880.0 Hz, 12 semitones above the key")
  await mute("Rose")
  await awaitReading("Play a key, and it listens to the real sound.")
  await mute("Azure")
  await awaitReading("A4 440.0 Hz, on the key")
  await close()
}

async function copyAfterBurst({ run }) {
  const copied = await run(`new Promise(async resolve => {
    navigator.clipboard.writeText = async text => resolve(text)
    const labels = [...Array(40).fill(["Speed Rose up", "Undo"]).flat(), "Slow Rose down", "Copy a link"]
    for (const label of labels) {
      document.querySelector(\`[aria-label="\${label}"]\`).click()
      await new Promise(next => setTimeout(next, 10))
    }
  })`)
  assert.match(copied.result.value, /rose-moon-7%2F5-22/)
}

// The last edit hasn't reached the address bar yet when the lesson is opened.
async function goBackAfterBurst({ run, pressIn, awaitAnswer }) {
  const state = `[
    document.querySelector("select").value,
    document.querySelector("[type=range]").value,
    new URLSearchParams(location.search).get("system").split("_")[0],
    history.length,
  ].join(" ")`
  for (let i = 0; i < 30; i++) {
    await pressIn("Azure's orbit", "ArrowLeft", 37)
    await pressIn("Azure's orbit", "ArrowRight", 39)
  }

  await pressIn("Azure's orbit", "ArrowRight", 39)
  await pressIn("Lesson", "ArrowDown", 40)
  await awaitAnswer(state, "planet 40 azure-planet-1-40 2")
  await run("history.back()")
  await awaitAnswer(state, "welcome 46 azure-planet-1-46 2")
  await run("history.forward()")
  await awaitAnswer(state, "planet 40 azure-planet-1-40 2")
}

async function clickWithoutPointer({ run, close }) {
  const down = await run(`(async () => {
    const key = document.querySelector('[aria-label="G4"]')
    const pause = ms => new Promise(next => setTimeout(next, ms))
    key.click()
    await pause(0)
    const wasDown = key.classList.contains("down")
    await pause(1000)
    return [wasDown, key.classList.contains("down")].join()
  })()`)
  assert.equal(down.result.value, "true,false")
  await close()
}

const profile = mkdtempSync(join(tmpdir(), "orbits-"))
const flags = ["--headless", "--mute-audio", "--remote-debugging-pipe", `--user-data-dir=${profile}`]

// Chromium's own sandbox can't be used by root, which is who runs tests in a container.
if (process.getuid?.() === 0) flags.push("--no-sandbox")
const stdio = ["ignore", "ignore", "ignore", "pipe", "pipe"]
const browser = spawn(chromium, flags, { stdio, detached: true })
const exited = once(browser, "exit")
try {
  const timeLimit = sleep(50_000, null, { ref: false }).then(() => { throw Error("It timed out.") })
  const [send, url] = [connect(browser), await serve(process.env.SITE)]
  const inTab = (steps, query = "") => Promise.race([open(send, url + query).then(steps), timeLimit])
  for (const rate of [44_100, 192_000]) await inTab(tab => play(tab, rate))
  await inTab(clickWithoutPointer)
  await inTab(followShape, "?system=azure-planet-1-50_rose-moon-1-40-20-30-25")
  await inTab(mutePlanets, "?system=azure-planet-1-50_rose-planet-2-50&retune=off")
  await inTab(copyAfterBurst)
  await inTab(goBackAfterBurst)
} finally {
  // Its helpers are ended with it, or they could still be writing to the profile.
  process.kill(-browser.pid, "SIGKILL")
  await exited
  rmSync(profile, { recursive: true, force: true, maxRetries: 10 })
}
