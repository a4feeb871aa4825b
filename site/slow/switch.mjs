#!/usr/bin/env node
// The map keeps its picture through a switch, at full size. This takes some minutes.
//     stet build && SITE=site/tmp/site site/slow/switch.mjs
import { trySwitches } from "../test/support/switch-cases.mjs"

await trySwitches({ width: 1280, height: 720 })
