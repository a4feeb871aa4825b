// Switches tests in the built page, and looks at every pixel of the map in every frame afterward.
import assert from "node:assert/strict"
import { test } from "node:test"

import { button, finishMap, visit } from "./chromium.mjs"

// This runs in the page.
const watcher = `
  // Workers get no tiles while this is a list, so a late first frame still comes before any new work.
  var held = null
  const post = Worker.prototype.postMessage
  Worker.prototype.postMessage = function (...message) {
    if (held) held.push(() => post.apply(this, message))
    else post.apply(this, message)
  }

  // Calls act at the start of each frame, until the map is finished. Gives the most pixels of each
  // kind that any frame had, with what the first frame had and the count of frames that were unfinished.
  async function watch(act) {
    const before = pixels(), most = {}
    let first, unfinished = 0
    held = []
    for (let frame = 0, calm = 0; calm < 3; frame++) {
      act(frame)
      await nextFrame()
      held?.forEach(send => send())
      held = null
      const now = pixels()
      const counts = { changed: 0, changedOffIslands: 0, flooded: 0, blank: 0, gold: 0, red: 0, gray: 0 }
      for (let at = 0; at < now.length; at++) {
        const pixel = now[at]
        if (pixel === blank) counts.blank++
        else if (pixel === gray) counts.gray++
        else if (pixel === gold) counts.gold++
        else if (isIsland(pixel)) counts.red++
        if (pixel === before[at]) continue
        counts.changed++
        if (!isIsland(before[at])) counts.changedOffIslands++
        else if (pixel !== gray && !isIsland(pixel)) counts.flooded++
      }

      first ??= counts
      for (const kind in counts) most[kind] = Math.max(most[kind] ?? 0, counts[kind])
      if (isUnfinished()) unfinished++
      calm = isUnfinished() ? 0 : calm + 1
    }

    return { first, most, unfinished, size: before.length }
  }`

const noGlides = `const realMatch = matchMedia; matchMedia = query => realMatch(query.includes("reduced-motion") ? "all" : query)`
const switchOnce = `watch(frame => frame === 0 && flipSwitch())`
const earlyFlips = "?swing=150_60_20000000000"
const browsers = [["with workers", true], ["without workers", false]]

export async function trySwitches(window) {
  // Opens a link without a glide, so that the view is its own from the first frame.
  const open = (query, use, { hasWorkers } = {}) =>
    visit(use, { setup: `${watcher}; ${noGlides}`, query, hasWorkers, ...window })

  // Gives the finished map's fingerprint.
  async function finish(run) {
    await finishMap(run, 600)
    return run(`fingerprint()`)
  }

  let finishedEarlyFlips
  await open(earlyFlips, async run => { finishedEarlyFlips = await finish(run) })

  for (const [browser, hasWorkers] of browsers) {
    for (const [direction, ending] of [["on", ""], ["off", "&test=300"]]) {
      await test(`where every point flips early, switching ${direction} changes nothing, ${browser}`, () =>
        open(earlyFlips + ending, async run => {
          assert.equal(await finish(run), finishedEarlyFlips)
          const { most, unfinished } = await run(switchOnce)
          assert.deepEqual([most.changed, most.blank], [0, 0])
          assert.ok(unfinished > 0, "the page didn't say that it was adding detail")
        }, { hasWorkers }))
    }
  }

  await test("the lowland keeps its hatching", () =>
    open("?swing=-20_30_10000000000", async run => {
      await finish(run)
      assert.ok(await run(`pixels().every(isHatched)`), "the lowland isn't hatched")
      assert.equal((await run(switchOnce)).most.changed, 0)
    }))

  await test("the sea's fine streaks aren't blurred", () =>
    open("?swing=150_-60_4000000000", async run => {
      await finish(run)
      const { most, size } = await run(switchOnce)
      assert.ok(most.changed < size / 1000 && most.changedOffIslands === 0, "the streaks were blurred")
    }))

  for (const [view, query] of [["on the whole map", "?"], ["close to a lucky island", "?swing=54_108_20000000000&"]]) {
    let short, long
    await test(`${view}, only the islands change, and they turn gray first and keep their outlines`, () =>
      open(query, async run => {
        short = await finish(run)
        const { first, most } = await run(switchOnce)
        assert.deepEqual([first.gold, first.red], [0, 0], "the short test's gold stayed")
        assert.ok(first.gray > 0 && first.gray === first.changed, "the islands didn't turn gray")
        assert.deepEqual([most.changedOffIslands, most.flooded], [0, 0])
        long = await finish(run)
        assert.equal(await run(`flipSwitch(), nextFrame().then(fingerprint)`), short)
      }))

    await test(`${view}, a page that opens under the long test has the same two maps`, () =>
      open(`${query}test=300`, async run => {
        assert.equal(await finish(run), long)
        assert.equal(await run(`flipSwitch(), nextFrame().then(fingerprint)`), short)
        assert.equal((await run(`watch(() => {})`)).most.changed, 0)
      }))
  }

  await test("a zoom in the same frame as a switch blanks nothing", () =>
    open(earlyFlips, async run => {
      await finish(run)
      const { most, unfinished } = await run(`watch(frame => frame === 0 && (flipSwitch(), ${button("Zoom in")}.click()))`)
      assert.ok(most.blank === 0 && unfinished > 0, "zooming blanked the map")
      assert.equal(await run(`document.querySelector(".magnification").textContent`), "Zoom ×40")
    }))

  for (const [browser, hasWorkers] of browsers) {
    await test(`five switches, as soon as the first rough look covers the view, blank nothing, ${browser}`, () =>
      open(earlyFlips, async run => {
        const { most, unfinished } = await run(`(async () => {
          while (pixels().includes(blank)) await nextFrame()
          return watch(frame => frame < 5 && flipSwitch())
        })()`)
        assert.ok(most.blank === 0 && unfinished > 0, "an early switch blanked the map")
        assert.equal(await finish(run), finishedEarlyFlips)
      }, { hasWorkers }))
  }
}
