#!/usr/bin/env node
// Finishes the map and finds a loop in a browser that can't start workers. A page test's always start.
import assert from "node:assert/strict"
import { setTimeout as sleep } from "node:timers/promises"

import { button, enterAngles, expectSoon, field, visit } from "./support/chromium.mjs"

const breakWorkers = `
  var workersTried = 0
  Worker = function () {
    workersTried++
    throw new DOMException("Refused", "SecurityError")
  }`

// The whole map is 400° across the canvas's shorter side.
const colorAt = (upper, lower) => `{
  const map = document.querySelector("#map"), scale = Math.min(map.width, map.height) / 400
  const [x, y] = [map.width / 2 + ${upper} * scale, map.height / 2 - ${lower} * scale]
  map.getContext("2d").getImageData(x, y, 1, 1).data.join()
}`

await visit(async run => {
  await enterAngles(run, 100, 75)
  await expectSoon(run, `workersTried > 0`, "the page didn't try a worker")
  await expectSoon(run, `!document.querySelector(".progress")`, "the map wasn't finished", 120)
  await sleep(1000)  // The last tile is painted a frame later.
  const color = async (upper, lower) => (await run(colorAt(upper, lower))).split(",").map(Number)
  assert.deepEqual(await color(100, 75), [255, 190, 70, 255], "the island isn't golden")

  const [red, green, blue, opacity] = await color(-20, 30)
  const isHatched = opacity === 255 && 48 <= red && red <= 72 && red < green && green < blue && blue <= red + 10
  assert.ok(isHatched, "the lowland isn't hatched")

  // A pixel is a degree wide, so this allows the colors of 2.1 to 2.3 s.
  const sea = await color(150, -60)
  const isNear = [47, 49, 148, 255].every((part, i) => Math.abs(sea[i] - part) <= 3)
  assert.ok(isNear, `a flip after 2.2 s has the color ${sea}`)

  await run(`${button("Find a loop")}.click()`)
  const isAtLoop = `${field("Upper arm")}.value === "99.101771027" && ${field("Lower arm")}.value === "77.207873391"`
  await expectSoon(run, isAtLoop, "the loop wasn't found")
}, { setup: breakWorkers })
