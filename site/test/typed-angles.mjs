#!/usr/bin/env node
// Leaves for another tab halfway through typing an angle. A page test's hidden tab keeps the focus.
import assert from "node:assert/strict"

import { enterAngles, expectSoon, field, visit } from "./support/chromium.mjs"

const upper = field("Upper arm")
const chosenRing = `document.querySelector(".ring.chosen").style.cssText`
const notices = `[...document.querySelectorAll(".toast")].map(it => it.innerText).join()`

await visit(async (run, send) => {
  async function press(key, windowsVirtualKeyCode) {
    for (const type of ["keyDown", "keyUp"]) await send("Input.dispatchKeyEvent", { type, key, windowsVirtualKeyCode })
  }

  const { targetId } = await send("Target.createTarget", { url: "about:blank" })
  async function comeBack() {
    await send("Page.bringToFront")
    await expectSoon(run, `document.hasFocus()`, "the tab didn't get the focus")
  }

  // Types over 100°, 50°, and goes to the other tab and back.
  async function typeAndLeave(text) {
    await enterAngles(run, 100, 50)
    await comeBack()
    const before = await run(chosenRing)
    await run(`${upper}.focus(), ${upper}.select()`)
    await send("Input.insertText", { text })
    await send("Target.activateTarget", { targetId })
    await expectSoon(run, `!document.hasFocus()`, "the tab kept the focus")
    await comeBack()
    assert.equal(await run(`${upper}.value`), text)
    assert.equal(await run(chosenRing), before, `leaving the tab chose ${text}`)
    assert.equal(await run(notices), "", `leaving the tab refused ${text}`)
  }

  async function expectChosen(angle) {
    assert.deepEqual(await run(`[${upper}.value, ${field("Lower arm")}.value, ${notices}]`), [angle, "50", ""])
  }

  for (const [first, rest, angle] of [["82.30", "4", "82.304"], ["1.", "5", "1.5"], ["-0.", "5", "-0.5"], ["-", "5", "-5"]]) {
    await typeAndLeave(first)
    await send("Input.insertText", { text: rest })
    await press("Enter", 13)
    await expectChosen(angle)
  }
}, { width: 1280, height: 720 })
