#!/usr/bin/env node
// Pins a swing in the built page, kills Chromium, and expects the pin to be there at the next visit.
// A page test can't kill its browser.
import { setTimeout as sleep } from "node:timers/promises"

import { expectSoon, visit } from "./support/chromium.mjs"

const pinButton = `document.querySelector(".actions .primary")`
const hasPin = `document.querySelectorAll(".pins li").length === 1`
await visit(async run => {
  await run(`${pinButton}.click()`)
  await expectSoon(run, hasPin, "the swing wasn't pinned")

  // Left to itself, Chromium waits five seconds or more before it writes to the disk.
  await sleep(3000)
})
await visit(run => expectSoon(run, hasPin, "the pin was lost when the browser was killed"))
