#!/usr/bin/env node
// Pins a swing in the built page, kills Chromium, and expects the pin to be there at the next visit.
// A page test can't kill its browser.
import assert from "node:assert/strict"
import { spawn, spawnSync } from "node:child_process"
import { once } from "node:events"
import { mkdtempSync, readFileSync, rmSync, writeFileSync } from "node:fs"
import { createServer } from "node:http"
import { tmpdir } from "node:os"
import { extname, join } from "node:path"
import { setTimeout as sleep } from "node:timers/promises"

const { CHROME, CHROME_PATH, SITE, SKIP_FILE, STET_NO_BROWSER_SANDBOX } = process.env
const chromium = [CHROME, CHROME_PATH, "chromium", "chromium-browser", "google-chrome"]
  .find(name => name && spawnSync(name, ["--version"]).status === 0)
if (!chromium) {
  writeFileSync(SKIP_FILE, "Chromium wasn't found")
  process.exit(0)
}

const types = { ".html": "text/html", ".js": "text/javascript" }
const server = createServer((request, response) => {
  const file = join(SITE, request.url === "/" ? "index.html" : request.url)
  try {
    const body = readFileSync(file)
    response.writeHead(200, { "content-type": types[extname(file)] ?? "text/plain" }).end(body)
  } catch {
    response.writeHead(404).end()
  }
})
await once(server.listen(0, "127.0.0.1"), "listening")
const profile = mkdtempSync(join(tmpdir(), "swing-profile-"))

// Opens the page, passes `use` a function that runs code in it, and then kills the browser.
async function visit(use) {
  const flags = ["--headless", "--remote-debugging-pipe", `--user-data-dir=${profile}`]
  if (STET_NO_BROWSER_SANDBOX) flags.push("--no-sandbox")
  const browser = spawn(chromium, [...flags, "--window-size=600,300", "about:blank"], {
    detached: true,
    stdio: ["ignore", "ignore", "ignore", "pipe", "pipe"],
  })

  // Each message of the DevTools protocol ends with a zero byte.
  const waiting = []
  let unread = ""
  browser.stdio[4].setEncoding("utf8").on("data", text => {
    const messages = (unread + text).split("\0")
    unread = messages.pop()
    for (const message of messages.map(json => JSON.parse(json))) waiting[message.id]?.(message)
  })
  browser.stdio[4].on("error", () => {})  // The kill may reset the pipe.
  const call = (method, params, sessionId) => new Promise(resolve => {
    const id = waiting.push(reply => resolve(reply.result)) - 1
    browser.stdio[3].write(JSON.stringify({ id, method, params, sessionId }) + "\0")
  })

  try {
    const url = `http://127.0.0.1:${server.address().port}/`
    const { targetId } = await call("Target.createTarget", { url })
    const { sessionId } = await call("Target.attachToTarget", { targetId, flatten: true })
    await use(async expression => {
      return (await call("Runtime.evaluate", { expression }, sessionId))?.result.value
    })
  } finally {
    process.kill(-browser.pid, "SIGKILL")
    await once(browser, "exit")
  }
}

async function expectSoon(run, condition, complaint) {
  for (let tries = 0; tries < 200; tries++) {
    if (await run(condition)) return
    await sleep(100)
  }

  assert.fail(complaint)
}

const pinButton = `document.querySelector(".actions .primary")`
const hasPin = `document.querySelectorAll(".pins li").length === 1`
try {
  await visit(async run => {
    await expectSoon(run, `${pinButton} !== null`, "the page didn't open")
    await run(`${pinButton}.click()`)
    await expectSoon(run, hasPin, "the swing wasn't pinned")

    // Left to itself, Chromium waits five seconds or more before it writes to the disk.
    await sleep(3000)
  })
  await visit(run => expectSoon(run, hasPin, "the pin was lost when the browser was killed"))
} finally {
  server.close()
  rmSync(profile, { recursive: true, force: true, maxRetries: 5 })
}
