#!/usr/bin/env node
// Copies a link in a browser that refuses the clipboard, which a page test's browser never does.
import assert from "node:assert/strict"
import { setTimeout as sleep } from "node:timers/promises"

import { button, enterAngles, expectSoon, visit } from "./support/chromium.mjs"

const refuse = `navigator.clipboard.writeText = navigator.clipboard.write =
  async () => { throw new DOMException("Refused", "NotAllowedError") }
  document.execCommand = () => false`
const notice = `document.querySelector(".toast")`

await visit(async run => {
  await enterAngles(run, 100, 75)
  await run(`${button("Copy a link")}.click()`)
  await expectSoon(run, `${notice} !== null`, "the page said nothing")
  assert.doesNotMatch(await run(`document.body.innerText`), /Copied/)

  // Any other notice would have gone by now.
  await sleep(12_000)
  const link = `${await run(`location.origin`)}/?swing=100_75_400000000000`
  assert.ok((await run(`${notice}?.innerText`))?.split(/\s/).includes(link), "the link isn't shown")
  const isCutOff = `[${notice}, ...${notice}.children].some(it => it.scrollWidth > it.clientWidth)`
  assert.equal(await run(isCutOff), false, "the link is cut off")
  await run(`${button("Dismiss")}.click()`)
  await expectSoon(run, `${notice} === null`, "the link couldn't be dismissed")
}, { setup: refuse, width: 320, height: 180 })
