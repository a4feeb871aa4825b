#!/usr/bin/env node
// Clicks the map with each of the mouse's buttons. A page test has no middle one.
import assert from "node:assert/strict"

import { enterAngles, field, visit } from "./support/chromium.mjs"

const angles = `[${field("Upper arm")}.value, ${field("Lower arm")}.value]`

await visit(async (run, send) => {
  // Off the map, the fields show the chosen spot and not the one under the cursor.
  async function chosenAfterClick(button) {
    const place = { x: 300, y: 200, button, clickCount: 1 }
    for (const type of ["mousePressed", "mouseReleased"]) await send("Input.dispatchMouseEvent", { type, ...place })
    await send("Input.dispatchMouseEvent", { type: "mouseMoved", x: 1200, y: 10 })
    await run(`nextFrame()`)
    return run(angles)
  }

  await enterAngles(run, 100, 75)
  for (const button of ["right", "middle"]) {
    assert.deepEqual(await chosenAfterClick(button), ["100", "75"], `the ${button} button chose a spot`)
  }

  assert.deepEqual(await chosenAfterClick("left"), ["-84.337349398", "79.518072289"])
}, { width: 1280, height: 720 })
