// This runs in the page before its own code, so any code that a script runs there can use it.

var nextFrame = () => new Promise(requestAnimationFrame)
var endOfAnimations = () => Promise.all(document.getAnimations().map(it => it.finished))
var flipSwitch = () => document.querySelector("[role=switch]").click()
var isUnfinished = () => document.querySelector(".progress") !== null

// The map's pixels, a row at a time. Each is one number, with its red in the lowest byte.
function pixels() {
  const map = document.querySelector("#map")
  return new Uint32Array(map.getContext("2d").getImageData(0, 0, map.width, map.height).data.buffer)
}

// The pixel at these angles, while the whole map is in view. That's 400° across its shorter side.
function pixelAt(upper, lower) {
  const { width, height } = document.querySelector("#map"), scale = Math.min(width, height) / 400
  const [x, y] = [width / 2 + upper * scale, height / 2 - lower * scale].map(Math.floor)
  return pixels()[y * width + x]
}

var fingerprint = () => pixels().reduce((sum, pixel) => (Math.imul(sum, 31) + pixel) | 0, 0)

var [blank, gold, gray] = [0, 0xff46beff, 0xff8a9296]
var redOf = pixel => pixel & 255
var greenOf = pixel => pixel >> 8 & 255
var blueOf = pixel => pixel >> 16 & 255
var opacityOf = pixel => pixel >>> 24

// An island is gold, or has one of the late flips' reds.
var isIsland = pixel => redOf(pixel) > 128 && blueOf(pixel) <= 70
var isLateShade = pixel => redOf(pixel) > 128 && greenOf(pixel) < 80

function isHatched(pixel) {
  const [red, green, blue] = [redOf(pixel), greenOf(pixel), blueOf(pixel)]
  return opacityOf(pixel) === 255 && 48 <= red && red <= 72 && red < green && green < blue && blue <= red + 10
}
