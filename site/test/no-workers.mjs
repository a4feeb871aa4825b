#!/usr/bin/env node
// Finishes the map and finds a loop in a browser that can't start workers. A page test's always start.
import assert from "node:assert/strict"

import { button, enterAngles, expectSoon, field, finishMap, visit } from "./support/chromium.mjs"

await visit(async run => {
  await enterAngles(run, 100, 75)
  await expectSoon(run, `workersTried > 0`, "the page didn't try a worker")
  await finishMap(run)
  assert.ok(await run(`pixelAt(100, 75) === gold`), "the island isn't golden")
  assert.ok(await run(`isHatched(pixelAt(-20, 30))`), "the lowland isn't hatched")

  // A pixel is a degree wide, so this allows the colors of 2.1 to 2.3 s.
  const sea = await run(`[redOf, greenOf, blueOf, opacityOf].map(partOf => partOf(pixelAt(150, -60)))`)
  const isNear = [47, 49, 148, 255].every((part, i) => Math.abs(sea[i] - part) <= 3)
  assert.ok(isNear, `a flip after 2.2 s has the color ${sea}`)

  await run(`${button("Find a loop")}.click()`)
  const isAtLoop = `${field("Upper arm")}.value === "99.101771027" && ${field("Lower arm")}.value === "77.207873391"`
  await expectSoon(run, isAtLoop, "the loop wasn't found")
}, { hasWorkers: false })
