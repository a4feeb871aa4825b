#!/usr/bin/env node
// Leaves for another tab while typing an angle. A page test can't, since its hidden tab keeps the focus.
import assert from "node:assert/strict"

import { button, click, enterAngles, expectSoon, field, visit } from "./support/chromium.mjs"

const fields = [field("Upper arm"), field("Lower arm")]
const angles = `[${fields}].map(it => it.value)`
const chosenRing = `["left", "top"].map(side => document.querySelector(".ring.chosen").style[side]).join()`
const notices = `[...document.querySelectorAll(".toast")].map(it => it.innerText).join()`

await visit(async (run, send) => {
  async function press(key, windowsVirtualKeyCode) {
    for (const type of ["keyDown", "keyUp"]) await send("Input.dispatchKeyEvent", { type, key, windowsVirtualKeyCode })
  }

  const { targetId } = await send("Target.createTarget", { url: "about:blank" })
  async function comeBack() {
    await send("Page.bringToFront")
    await expectSoon(run, `document.hasFocus()`, "the tab didn't get the focus")
  }

  // Types over one angle of 100°, 50°. After each key it goes to the other tab and back, which changes nothing.
  async function typeWithBreaks(arm, text) {
    await enterAngles(run, 100, 50)
    await comeBack()
    const before = await run(chosenRing)
    await run(`${fields[arm]}.focus(), ${fields[arm]}.select()`)
    let typed = ""
    for (const key of text) {
      await send("Input.insertText", { text: key })
      typed += key
      await send("Target.activateTarget", { targetId })
      await expectSoon(run, `!document.hasFocus()`, "the tab kept the focus")
      await comeBack()
      assert.equal(await run(`${fields[arm]}.value`), typed, `leaving the tab rewrote ${typed}`)
      assert.equal(await run(chosenRing), before, `leaving the tab chose ${typed}`)
      assert.equal(await run(notices), "", `leaving the tab refused ${typed}`)
    }

    return before
  }

  const endings = {
    enter: () => press("Enter", 13),
    tab: () => press("Tab", 9),
    click: () => click(run, send, button("4× speed")),
    escape: () => press("Escape", 27),
  }

  for (const arm of [0, 1]) {
    for (const [ending, end] of Object.entries(endings)) {
      for (const text of ["82.304", "1.5", "-0.5", "-5", "+007.50°", "1e2"]) {
        const before = await typeWithBreaks(arm, text)
        await end()
        const expected = ["100", "50"]
        if (ending !== "escape") expected[arm] = `${parseFloat(text)}`
        assert.deepEqual(await run(angles), expected, `${text}, and then ${ending}`)
        assert.equal(await run(chosenRing) === before, `${expected}` === "100,50", `${text}, and then ${ending}`)
        assert.equal(await run(notices), "")
      }
    }
  }

  // What isn't an angle is still refused, but only once it's entered.
  await typeWithBreaks(0, "-")
  await endings.tab()
  assert.match(await run(notices), /An angle is a number of degrees from -180 to 180/)
  assert.deepEqual(await run(angles), ["100", "50"])
}, { width: 1280, height: 720 })
