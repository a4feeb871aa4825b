#!/usr/bin/env node
// Changes pins in a browser that blocks site data, which a page test's browser never does.
import assert from "node:assert/strict"

import { blockSiteData, button, click, enterAngles, expectSoon, field, visit } from "./support/chromium.mjs"

const complains = `document.body.innerText.includes("Your changes couldn't be saved on this device.")`

blockSiteData()
await visit(async (run, send) => {
  async function dismiss(change) {
    await expectSoon(run, complains, `the page said nothing of ${change}`)
    await run(`endOfAnimations()`)
    await click(run, send, button("Dismiss"))
    await expectSoon(run, `!${complains}`, `the notice of ${change} couldn't be dismissed`)
  }

  for (const upper of [10, 20]) {
    await enterAngles(run, upper, 5)
    await click(run, send, button("Pin this swing"))
    await dismiss(`the pin at ${upper}°`)
  }

  // This notice has to be in reach while the dialog is open.
  await click(run, send, button("Open pin 2"))
  await expectSoon(run, `${field("Name")} !== null`, "the pin didn't open")
  await run(`${field("Name")}.select()`)
  await send("Input.insertText", { text: "Heron" })
  await dismiss("the new name")
  assert.equal(await run(`${field("Name")}?.value`), "Heron")
  assert.deepEqual(await run(`[...document.querySelectorAll(".pins b")].map(it => it.textContent)`), ["Heron", "Lowland"])
}, { width: 1280, height: 720 })
