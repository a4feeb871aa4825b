#!/usr/bin/env node
// Switches tests over a golden view that's only lucky, with workers and without, and counts every pixel.
import assert from "node:assert/strict"
import { setTimeout as sleep } from "node:timers/promises"

import { expectSoon, visit } from "./support/chromium.mjs"

const helpers = `
  var flipSwitch = () => document.querySelector("[role=switch]").click()
  var nextFrame = () => new Promise(requestAnimationFrame)

  // The shares of the map's pixels that are gold, and that have a late flip's shade.
  function shares() {
    const map = document.querySelector("#map")
    const { data } = map.getContext("2d").getImageData(0, 0, map.width, map.height)
    let [gold, late] = [0, 0]
    for (let at = 0; at < data.length; at += 4) {
      if (data[at] === 255 && data[at + 1] === 190 && data[at + 2] === 70) gold++
      if (data[at] > 128 && data[at + 1] < 80) late++
    }

    return { gold: 4 * gold / data.length, late: 4 * late / data.length }
  }`

async function finishedShares(run) {
  await expectSoon(run, `!document.querySelector(".progress")`, "the map wasn't finished", 120)
  await sleep(500)  // The last tile is painted a frame later.
  return run(`shares()`)
}

const switchAndLook = `flipSwitch(), nextFrame().then(shares)`
const smallWindow = { width: 160, height: 180 }  // It needs few tiles.
const breakWorkers = `Worker = function () { throw new DOMException("Refused", "SecurityError") }`

for (const setup of [helpers, `${helpers}; ${breakWorkers}`]) {
  await visit(async run => {
    await expectSoon(run, `document.querySelector(".magnification")?.textContent === "Zoom ×400"`, "the link wasn't followed")
    assert.deepEqual(await finishedShares(run), { gold: 1, late: 0 })
    for (const pause of [30, 300, 100]) {
      assert.ok((await run(switchAndLook)).gold < 0.01, "the short test's gold stayed")
      await sleep(pause)
      assert.deepEqual(await run(switchAndLook), { gold: 1, late: 0 })
    }

    await run(`flipSwitch()`)
    assert.ok((await finishedShares(run)).late > 0.99, "the lucky points don't have the late shades")
    assert.deepEqual(await run(switchAndLook), { gold: 1, late: 0 })
  }, { setup, query: "?swing=58_106_1000000000", ...smallWindow })
}

// Every point here takes all 300 seconds. Without workers, frames still have to come between the
// parts of a tile. They're counted and not timed, so that a slow machine gives the same answer.
await visit(async run => {
  await expectSoon(run, `document.querySelector(".magnification")?.textContent === "Zoom ×400"`, "the link wasn't followed")
  await expectSoon(run, `!document.querySelector(".progress")`, "the map wasn't finished", 120)
  const frames = await run(`(async () => {
    flipSwitch()
    let frames = 0
    do await nextFrame(); while (++frames < 20 && shares().gold === 0)
    return frames
  })()`)
  assert.equal(frames, 20, "a whole tile was surveyed in a few frames")
}, { setup: `${helpers}; ${breakWorkers}`, query: "?swing=100_75_1000000000", ...smallWindow })
