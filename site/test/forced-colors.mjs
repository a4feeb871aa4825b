#!/usr/bin/env node
// Looks at the built page in the system's high-contrast themes, which a page test can't turn on.
import assert from "node:assert/strict"
import { test } from "node:test"

import { button, enterAngles, expectSoon, finishMap, visit } from "./support/chromium.mjs"

// This runs in the page. It gives the colors that a screenshot has in each match's box, commonest first.
// The box is grown by `margin` pixels.
const setup = `
  async function colorsIn(png, selector, margin) {
    const picture = await createImageBitmap(new Blob([Uint8Array.from(atob(png), it => it.charCodeAt(0))]))
    const pen = new OffscreenCanvas(picture.width, picture.height).getContext("2d")
    pen.drawImage(picture, 0, 0)
    return [...document.querySelectorAll(selector)].map(element => {
      const { left, top, right, bottom } = element.getBoundingClientRect()
      const [x, y] = [Math.round(left) - margin, Math.round(top) - margin]
      const { data } = pen.getImageData(x, y, Math.round(right) + margin - x, Math.round(bottom) + margin - y)
      const counts = new Map()
      for (let at = 0; at < data.length; at += 4) {
        const color = data.slice(at, at + 3).join()
        counts.set(color, (counts.get(color) ?? 0) + 1)
      }

      return [...counts].sort((a, b) => b[1] - a[1]).map(([color]) => color)
    })
  }`

const [white, night] = ["255,255,255", "7,10,20"]
const themes = ["dark", "light"]

function brightness(color) {
  const [red, green, blue] = color.split(",").map(level => ((level / 255 + 0.055) / 1.055) ** 2.4)
  return 0.2126 * red + 0.7152 * green + 0.0722 * blue + 0.05
}

// The contrast between a box's commonest color and the one that stands out most from it.
function contrast(colors) {
  const ground = brightness(colors[0])
  return colors.map(brightness).reduce((most, ink) => Math.max(most, ink / ground, ground / ink), 1)
}

// The cases share one page, and each goes on from where the last left it.
await visit(async (run, send) => {
  // Turns this theme on, and gives a function that finds colors in the page as it then looks.
  async function look(theme) {
    const features = theme === "ordinary" ? [] : [
      { name: "forced-colors", value: "active" },
      { name: "prefers-color-scheme", value: theme },
    ]
    await send("Emulation.setEmulatedMedia", { features })
    await run(`nextFrame().then(endOfAnimations)`)
    await run(`var screenshot = "${(await send("Page.captureScreenshot")).data}"`)
    return (selector, margin = 0) => run(`colorsIn(screenshot, '${selector}', ${margin})`)
  }

  const shows = text => expectSoon(run, `/${text}/.test(document.body.innerText)`, `the page never said ${text}`, 60)

  await test("the white pendulums keep the night behind them in a light theme", async () => {
    await shows("All fifteen together")
    const [stage] = await (await look("light"))("#stage", -30)
    assert.ok(stage[0] === night && stage.includes(white), "the pendulums can't be seen")
  })

  // Over the sea, some of the dots get colors, and the pause keeps them as they are.
  await send("Input.dispatchMouseEvent", { type: "mouseMoved", x: 689, y: 432 })
  await shows("([2-9]|1[0-5]) of 15 flipped")
  await run(`${button("Pause")}.click()`)

  for (const length of ["short", "long"]) {
    await test(`under the ${length} test, the legend, the readout and the dots keep their colors`, async () => {
      const swatches = async colors => [
        await colors(".scale i"), await colors(".legend .swatch", -3), await colors(".fate i", -3), await colors(".dots i", -2),
      ]
      const ordinary = await swatches(await look("ordinary"))
      assert.ok(ordinary.every(matches => matches.length > 0) && ordinary[1][1].length > 1, "a swatch or its hatching is missing")
      for (const theme of themes) {
        assert.deepEqual(await swatches(await look(theme)), ordinary, `the swatches differ in the ${theme} theme`)
      }
    })

    await test(`under the ${length} test, the cursor has its ring`, async () => {
      for (const theme of themes) {
        const [ring] = await (await look(theme))(".ring:not(.chosen)", 3)
        assert.ok(ring.includes(white), `the cursor has no ring in the ${theme} theme`)
      }
    })

    await run(`flipSwitch()`)
  }

  // This puts every kind of figure and mark on the page, over a finished map.
  for (const [upper, lower] of [[10, 5], [150, 60], [100, 75]]) {
    await enterAngles(run, upper, lower)
    await run(`${button("Pin this swing")}.click()`)
  }

  await send("Input.dispatchMouseEvent", { type: "mouseMoved", x: 300, y: 432 })
  await finishMap(run)

  await test("the rings and the markers keep their colors", async () => {
    const overMap = async colors => [await colors(".ring", 6), await colors(".pin")]
    const marks = await overMap(await look("ordinary"))
    assert.deepEqual(marks.map(matches => matches.length), [2, 3])
    for (const theme of themes) {
      assert.deepEqual(await overMap(await look(theme)), marks, `the rings or the markers differ in the ${theme} theme`)
    }
  })

  await test("no pattern or tick goes", async () => {
    const patterned = `[...document.querySelectorAll("main :not(input)")].filter(it => getComputedStyle(it).backgroundImage !== "none").length`
    await look("ordinary")
    const patterns = await run(patterned)
    for (const theme of themes) {
      await look(theme)
      assert.equal(await run(patterned), patterns, `a pattern or a tick has gone in the ${theme} theme`)
    }
  })

  await test("every figure and icon stands out from what's behind it", async () => {
    for (const theme of themes) {
      const colors = await look(theme)
      const drawings = [...await colors("main :not(:disabled, [aria-disabled=true]) > svg", -3), ...await colors(".replay svg", -24)]
      assert.deepEqual(drawings.map(contrast).filter(ratio => ratio < 4.5), [], `a figure or an icon is faint in the ${theme} theme`)
    }
  })

  await test("an opened pin's figure stands out too", async () => {
    await run(`${button("Open pin 1")}.click()`)
    await shows("Released at")
    for (const theme of themes) {
      const [figure] = await (await look(theme))(".picture svg", -8)
      assert.ok(contrast(figure) >= 4.5, `an opened pin's figure is faint in the ${theme} theme`)
    }
  })
}, { setup, width: 1280, height: 720 })
