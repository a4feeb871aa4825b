#!/usr/bin/env node
// The map keeps its picture through a switch. This window needs few tiles, and ../slow has a full one.
import { trySwitches } from "./support/switch-cases.mjs"

await trySwitches({ width: 160, height: 180 })
