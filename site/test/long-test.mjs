#!/usr/bin/env node
// Switches tests over a golden view that's only lucky, with workers and without, and counts every pixel.
import assert from "node:assert/strict"
import { setTimeout as sleep } from "node:timers/promises"

import { expectSoon, finishMap, visit } from "./support/chromium.mjs"

// This runs in the page. It gives the shares of the map's pixels that are gold, and that have a late
// flip's shade.
const setup = `
  function shares() {
    const all = pixels(), share = isCounted => all.filter(isCounted).length / all.length
    return { gold: share(pixel => pixel === gold), late: share(isLateShade) }
  }`

// Follows a link to a swing at Zoom ×400, and lets the map finish. The window is small, so it needs few tiles.
const open = (angles, use, { hasWorkers }) => visit(async run => {
  await expectSoon(run, `document.querySelector(".magnification").textContent === "Zoom ×400"`, "the link wasn't followed")
  await finishMap(run)
  await use(run)
}, { setup, hasWorkers, query: `?swing=${angles}_1000000000`, width: 160, height: 180 })

const switchAndLook = `flipSwitch(), nextFrame().then(shares)`

for (const hasWorkers of [true, false]) {
  await open("58_106", async run => {
    assert.deepEqual(await run(`shares()`), { gold: 1, late: 0 })
    for (const pause of [30, 300, 100]) {
      assert.ok((await run(switchAndLook)).gold < 0.01, "the short test's gold stayed")
      await sleep(pause)
      assert.deepEqual(await run(switchAndLook), { gold: 1, late: 0 })
    }

    await run(`flipSwitch()`)
    await finishMap(run)
    assert.ok((await run(`shares()`)).late > 0.99, "the lucky points don't have the late shades")
    assert.deepEqual(await run(switchAndLook), { gold: 1, late: 0 })
  }, { hasWorkers })
}

// Every point here takes all 300 seconds. Without workers, frames still have to come between the
// parts of a tile. They're counted and not timed, so that a slow machine gives the same answer.
await open("100_75", async run => {
  const frames = await run(`(async () => {
    flipSwitch()
    let frames = 0
    do await nextFrame(); while (++frames < 20 && shares().gold === 0)
    return frames
  })()`)
  assert.equal(frames, 20, "a whole tile was surveyed in a few frames")
}, { hasWorkers: false })
