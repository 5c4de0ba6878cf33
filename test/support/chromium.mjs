// Drives the built site in a headless Chromium, for the scripts in the folder above.
import { spawn, spawnSync } from "node:child_process"
import { once } from "node:events"
import { mkdtempSync, readFile, rmSync, writeFileSync } from "node:fs"
import { createServer } from "node:http"
import { tmpdir } from "node:os"
import { extname, join } from "node:path"
import { setTimeout as sleep } from "node:timers/promises"

const chromium = [process.env.CHROME_PATH, "chromium", "chromium-browser", "google-chrome"]
  .find(name => name && spawnSync(name, ["--version"]).status === 0)
if (!chromium) {
  writeFileSync(process.env.SKIP_FILE, "Chromium isn't installed.")
  process.exit(0)
}

async function serve(folder) {
  const types = { ".html": "text/html", ".js": "text/javascript", ".svg": "image/svg+xml" }
  const server = createServer((request, response) => {
    const { pathname } = new URL(request.url, "file:///")
    const file = join(folder, pathname === "/" ? "index.html" : pathname)
    readFile(file, (error, body) => {
      response.writeHead(error ? 404 : 200, { "content-type": types[extname(file)] ?? "text/plain" })
      response.end(body)
    })
  })
  await once(server.listen(0, "127.0.0.1").unref(), "listening")
  return `http://127.0.0.1:${server.address().port}/`
}

// Returns a function that sends one command of the DevTools protocol, and awaits its answer.
function connect(browser) {
  const waiting = []
  let unread = ""
  browser.stdio[4].setEncoding("utf8").on("data", text => {
    const replies = (unread + text).split("\0")
    unread = replies.pop()
    for (const reply of replies.map(it => JSON.parse(it))) waiting[reply.id]?.(reply.result)
  })
  return (method, params, sessionId) => new Promise(resolve => {
    const id = waiting.push(resolve) - 1
    browser.stdio[3].write(JSON.stringify({ id, method, params, sessionId }) + "\0")
  })
}

async function open(send, url) {
  const { targetId } = await send("Target.createTarget", { url })
  const { sessionId } = await send("Target.attachToTarget", { targetId, flatten: true })
  const command = (method, params) => send(method, params, sessionId)
  const run = expression => command("Runtime.evaluate", { expression, awaitPromise: true })
  const key = (type, key) =>
    command("Input.dispatchKeyEvent", { type, key, code: `Key${key.toUpperCase()}` })
  const ask = async expression => (await run(expression)).result.value

  // `more` may have the text that the key types, or its modifiers.
  async function press(key, windowsVirtualKeyCode, more = {}) {
    for (const type of ["keyDown", "keyUp"]) {
      await command("Input.dispatchKeyEvent", { type, key, windowsVirtualKeyCode, ...more })
    }
  }

  async function pressIn(label, key, windowsVirtualKeyCode) {
    await run(`document.querySelector(\`[aria-label="${label}"]\`).focus()`)
    await press(key, windowsVirtualKeyCode)
  }

  // A dialog takes a moment to come to rest.
  const middleOf = async selector => JSON.parse(await ask(`(async () => {
    await Promise.allSettled(document.querySelector("dialog")?.getAnimations().map(it => it.finished) ?? [])
    const element = document.querySelector(${JSON.stringify(selector)})
    element.scrollIntoView({ block: "nearest" })
    for (let i = 0; i < 2; i++) await new Promise(requestAnimationFrame)
    const { x, y, width, height } = element.getBoundingClientRect()
    return JSON.stringify({ x: x + width / 2, y: y + height / 2 })
  })()`))

  async function click(selector, button = "left") {
    const at = await middleOf(selector)
    for (const type of ["mousePressed", "mouseReleased"]) {
      await command("Input.dispatchMouseEvent", { type, ...at, button, clickCount: 1 })
    }
  }

  async function awaitAnswer(question, expected) {
    console.log(`Waiting for "${expected}"`)
    while ((await run(question))?.result?.value !== expected) await sleep(100, null, { ref: false })
  }

  const awaitReading = text => awaitAnswer("document.querySelector('.reading')?.textContent", text)
  await awaitReading("Play a key, and it listens to the real sound.")
  const close = () => send("Target.closeTarget", { targetId })
  return { command, run, ask, key, press, pressIn, middleOf, click, awaitAnswer, awaitReading, close }
}

// Gives `script` a function that takes some steps in a new tab, at the address with a given query.
export async function inChromium(script) {
  const profile = mkdtempSync(join(tmpdir(), "orbits-"))
  const flags = ["--headless", "--mute-audio", "--remote-debugging-pipe", `--user-data-dir=${profile}`]

  // Chromium's own sandbox can't be used by root, which is who runs tests in a container.
  if (process.getuid?.() === 0) flags.push("--no-sandbox")
  const stdio = ["ignore", "ignore", "ignore", "pipe", "pipe"]
  const browser = spawn(chromium, flags, { stdio, detached: true })
  const exited = once(browser, "exit")
  try {
    const timeLimit = sleep(150_000, null, { ref: false }).then(() => { throw Error("It timed out.") })
    const [send, url] = [connect(browser), await serve(process.env.SITE)]
    const inTab = (steps, query = "") => open(send, url + query).then(steps)
    await Promise.race([script(inTab), timeLimit])
  } finally {
    // Its helpers are ended with it, or they could still be writing to the profile.
    process.kill(-browser.pid, "SIGKILL")
    await exited
    rmSync(profile, { recursive: true, force: true, maxRetries: 10 })
  }
}
