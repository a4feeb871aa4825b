// Serves the built page and drives Chromium, for the scripts in the folder above.
import assert from "node:assert/strict"
import { spawn, spawnSync } from "node:child_process"
import { once } from "node:events"
import { mkdirSync, mkdtempSync, readFileSync, rmSync, writeFileSync } from "node:fs"
import { createServer } from "node:http"
import { tmpdir } from "node:os"
import { extname, join } from "node:path"
import { setTimeout as sleep } from "node:timers/promises"

const { CHROME, CHROME_PATH, SITE, SKIP_FILE, STET_NO_BROWSER_SANDBOX } = process.env
const chromium = [CHROME, CHROME_PATH, "chromium", "chromium-browser", "google-chrome"]
  .find(name => name && spawnSync(name, ["--version"]).status === 0)
if (!chromium) {
  writeFileSync(SKIP_FILE, "Chromium wasn't found")
  process.exit(0)
}

const types = { ".html": "text/html", ".js": "text/javascript" }
const server = createServer((request, response) => {
  const [path] = request.url.split("?")
  const file = join(SITE, path === "/" ? "index.html" : path)
  try {
    const body = readFileSync(file)
    response.writeHead(200, { "content-type": types[extname(file)] ?? "text/plain" }).end(body)
  } catch {
    response.writeHead(404).end()
  }
})
await once(server.listen(0, "127.0.0.1").unref(), "listening")
const profile = mkdtempSync(join(tmpdir(), "swing-profile-"))
process.on("exit", () => rmSync(profile, { recursive: true, force: true, maxRetries: 5 }))

// Does what the browser's setting does, for every later visit.
export function blockSiteData() {
  mkdirSync(join(profile, "Default"), { recursive: true })
  const settings = { profile: { default_content_setting_values: { cookies: 2 } } }
  writeFileSync(join(profile, "Default", "Preferences"), JSON.stringify(settings))
}

const inPage = readFileSync(new URL("in-page.js", import.meta.url), "utf8")
const breakWorkers = `
  var workersTried = 0
  Worker = function () {
    workersTried++
    throw new DOMException("Refused", "SecurityError")
  }`

// Opens the page, passes `use` a function that runs code in it and one that sends it a DevTools
// command, and then kills the browser. `setup` is code to run before the page's own.
export async function visit(use, { setup = "", hasWorkers = true, query = "", width = 800, height = 456 } = {}) {
  const source = [inPage, setup, hasWorkers ? "" : breakWorkers].join(";\n")
  const flags = ["--headless", "--remote-debugging-pipe", `--user-data-dir=${profile}`]
  if (STET_NO_BROWSER_SANDBOX) flags.push("--no-sandbox")
  const browser = spawn(chromium, [...flags, "about:blank"], {
    detached: true,
    stdio: ["ignore", "ignore", "ignore", "pipe", "pipe"],
  })

  // Each message of the DevTools protocol ends with a zero byte.
  const waiting = []
  let unread = ""
  browser.stdio[4].setEncoding("utf8").on("data", text => {
    const messages = (unread + text).split("\0")
    unread = messages.pop()
    for (const message of messages.map(json => JSON.parse(json))) waiting[message.id]?.(message)
  })
  browser.stdio[4].on("error", () => {})  // The kill may reset the pipe.
  const call = (method, params, sessionId) => new Promise(resolve => {
    const id = waiting.push(reply => resolve(reply.result)) - 1
    browser.stdio[3].write(JSON.stringify({ id, method, params, sessionId }) + "\0")
  })

  try {
    const { targetId } = await call("Target.createTarget", { url: "about:blank" })
    const { sessionId } = await call("Target.attachToTarget", { targetId, flatten: true })
    const screen = { width, height, deviceScaleFactor: 1, mobile: false }
    await call("Emulation.setDeviceMetricsOverride", screen, sessionId)
    await call("Page.enable", {}, sessionId)
    await call("Page.addScriptToEvaluateOnNewDocument", { source }, sessionId)
    await call("Page.navigate", { url: `http://127.0.0.1:${server.address().port}/${query}` }, sessionId)
    const send = (method, params) => call(method, params, sessionId)
    const run = async expression =>
      (await send("Runtime.evaluate", { expression, awaitPromise: true, returnByValue: true }))?.result.value
    await expectSoon(run, `document.querySelector(".ruler") !== null`, "the page didn't open")
    await use(run, send)
  } finally {
    process.kill(-browser.pid, "SIGKILL")
    await once(browser, "exit")
  }
}

export async function expectSoon(run, condition, complaint, seconds = 20) {
  for (let tries = 0; tries < 10 * seconds; tries++) {
    if (await run(condition)) return
    await sleep(100)
  }

  assert.fail(complaint)
}

// Waits until the map has all its tiles, and has painted the last, which it does a frame later.
export async function finishMap(run, seconds = 120) {
  await expectSoon(run, `!isUnfinished()`, "the map wasn't finished", seconds)
  await run(`nextFrame().then(nextFrame)`)
}

export const button = label =>
  `[...document.querySelectorAll("button")].find(it => (it.ariaLabel ?? it.textContent.trim()) === "${label}")`

export const field = label => `document.querySelector('input[aria-label="${label}"]')`

export async function enterAngles(run, upper, lower) {
  for (const [label, angle] of [["Upper arm", upper], ["Lower arm", lower]]) {
    await run(`${field(label)}.value = "${angle}"`)
    await run(`${field(label)}.dispatchEvent(new Event("input", { bubbles: true }))`)
    await run(`${field(label)}.dispatchEvent(new KeyboardEvent("keydown", { key: "Enter", bubbles: true }))`)
  }
}

// Clicks with the browser's own mouse, so it misses whatever is covered.
export async function click(run, send, element) {
  const box = await run(`${element}.getBoundingClientRect().toJSON()`)
  const place = { x: box.x + box.width / 2, y: box.y + box.height / 2, button: "left", clickCount: 1 }
  for (const type of ["mousePressed", "mouseReleased"]) await send("Input.dispatchMouseEvent", { type, ...place })
}
