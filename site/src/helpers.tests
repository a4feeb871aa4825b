import json
import test_tabs { BrowserTab, TabStorageArea, TestColor, becomes_true, css, open_blank_tab, wait }

import ./crew { Crew }
import ./rules/colors { Color }
import ./rules/link { parse_link }
import ./rules/spot { Spot }
import ./rules/tile { Tile }

pub const map = css("#map")

// The map's box is 448 by 400 pixels, so at first a pixel is a degree and (224, 200) is the middle.
// A small map and few frames keep the tests quick.
pub fn open_page(address: Str = "/", pixel_ratio: F64 = 1.0) -> BrowserTab {
  open_window(address, 800, 456, pixel_ratio)
}

// For the tests whose pixels are those of a laptop's window.
pub fn open_large_page(address: Str = "/") -> BrowserTab { open_window(address, 1280, 720, 1.0) }

fn open_window(address: Str, width: Int, height: Int, pixel_ratio: F64) -> BrowserTab {
  tab = open_blank_tab()
  tab.resize(width, height, pixel_ratio: pixel_ratio)
  tab.set_frame_rate(10)
  tab.visit(address)
  tab
}

// The whole map's zoom, with 100°, 75° chosen and in the middle.
pub fn open_island() -> BrowserTab {
  tab = open_page("/?swing=100_75_400000000000")
  wait(1s)
  tab
}

pub fn finish_map(tab: BrowserTab) {
  expect becomes_true(60s, () => tab.count(css(".progress")) == 0)
}

pub fn solid(color: Color) -> TestColor {
  TestColor { r: color.red, g: color.green, b: color.blue, a: 255 }
}

// The hatching is gray, in two shades.
pub fn is_hatched(color: TestColor) -> Bool {
  color.a == 255 and 48 <= color.r <= 72 and color.r < color.g < color.b <= color.r + 10
}

pub fn is_late_shade(color: TestColor) -> Bool { color.a == 255 and color.r > 128 and color.g < 80 }

pub fn is_gold(tab: BrowserTab, swatch: Str) -> Bool {
  tab.attribute(css(swatch), "style") == "background-color: rgb(255, 190, 70);"
}

pub fn magnification(tab: BrowserTab) -> Text { tab.texts(css(".magnification")).join("") }

// Surveying takes most of a test's time, so tests that don't look at the map's colors leave it out.
pub data NoCrew {}

pub NoCrew is Crew {
  fn size(self) -> Int { 0 }
  fn survey(self, _tile: Tile) -> Crew.survey { panic("there's nobody to survey it") }
}

// Moves the cursor to these angles, while the whole map is in view.
pub fn hover_at(tab: BrowserTab, upper: F64, lower: F64) {
  tab.point_at(map, 224.0 + upper, 200.0 - lower)
}

pub fn click_at(tab: BrowserTab, upper: F64, lower: F64) {
  click_pixel(tab, 224.0 + upper, 200.0 - lower)
}

// In pixels from the map's top left corner, whatever is in view.
pub fn click_pixel(tab: BrowserTab, x: F64, y: F64) {
  tab.point_at(map, x, y)
  tab.pointer_down()
  tab.pointer_up()
}

pub fn press_often(tab: BrowserTab, button: Str, times: Int) {
  for _ in 0..times { tab.press_in(button, "enter") }
  wait(3s)
}

pub fn leave_map(tab: BrowserTab) { tab.hover(css("h1")) }

pub fn text_of(tab: BrowserTab, selector: Str) -> Text { tab.texts(css(selector)).join(" | ") }

pub fn notices(tab: BrowserTab) -> Text { text_of(tab, ".toast").replace(" ×", "") }

// The middle of the ring that marks the chosen spot.
pub fn chosen_pixel(tab: BrowserTab) -> (F64, F64) {
  ring = tab.bounding_box(css(".ring.chosen"))
  ((ring.x + ring.width / 2.0).round(), (ring.y + ring.height / 2.0).round())
}

// The stage's color at a place that's given in meters from the pivot.
pub fn stage_color(tab: BrowserTab, right: F64, down: F64) -> TestColor {
  box = tab.bounding_box(css("#stage"))
  per_meter = box.height / 4.3
  tab.color_at(
    css("#stage"),
    box.width / 2.0 + right * per_meter,
    box.height / 2.0 + down * per_meter,
  )
}

pub const white = TestColor { r: 255, g: 255, b: 255, a: 255 }

pub fn angles(tab: BrowserTab) -> (Text, Text) { (tab.value("Upper arm"), tab.value("Lower arm")) }

// The watched spot, as its link gives it.
pub fn copied_swing(tab: BrowserTab) -> Text {
  tab.press("c")
  (_, some(text)) = (tab.copied() else "").cut('=') else panic("the link has a query")
  text
}

pub fn watched_spot(tab: BrowserTab) -> Spot {
  parse_link(copied_swing(tab)) else panic("the link leads to a swing")
}

pub fn enter_angles(tab: BrowserTab, upper: Str, lower: Str) {
  tab.type("Upper arm", upper)
  tab.type("Lower arm", lower)
  tab.press("enter")
}

pub fn pin_at(tab: BrowserTab, upper: F64, lower: F64) {
  click_at(tab, upper, lower)
  tab.click("Pin this swing")
}

pub fn name_pin(tab: BrowserTab, number: Int, name: Str, leave_by: Str = "Close") {
  tab.click("Open pin {number}")
  tab.type("Name", name)
  tab.click(leave_by)
}

pub fn remove_pin(tab: BrowserTab, number: Int) {
  tab.click("Open pin {number}")
  tab.click("Remove pin")
}

pub fn cards(tab: BrowserTab) -> List<Text> { tab.texts(css(".pins li")) }

// What a pin's dialog says of its swing, and the picture that it saves.
pub fn look_at_pin(tab: BrowserTab, number: Int) -> (Text, Text) {
  tab.click("Open pin {number}")
  words = text_of(tab, "dialog p + p")
  tab.click("Save as SVG")
  tab.click("Close")
  (words, tab.downloads().last()?.text() else panic("there's a download"))
}

// The key and the saved text are spelled out here, and not taken from the page's code, since pins
// that people have saved already have to go on opening.
const pins_key = "map-of-every-swing.pins"

// The angles and the span are in degrees. An angle may be off the map, as a damaged pin's is.
pub fn pin_text(number: Int, name: Str, upper: F64, lower: F64, span: F64 = 400.0) -> Text {
  json.fill(
    `{"number":?,"name":?,"spot":{"release":{"upper":?,"lower":?},"span":?}}`,
    number,
    name,
    billionths(upper),
    billionths(lower),
    billionths(span),
  )
}

fn billionths(degrees: F64) -> Int { (degrees * 1e9).round().to_int() else panic("it's a number") }

pub fn board_text(texts: [Text], last_number: Int) -> Text {
  `{"pins":[` + texts.join(",") + `],"last_number":` + "{last_number}" + `}`
}

// What this build has saved.
pub fn saved_text(tab: BrowserTab) -> Text? { tab.stored(:unsent, pins_key) }

// Saves as another tab would. Older builds saved in `:local`, and this one saves in `:unsent`.
pub fn save_text(tab: BrowserTab, area: TabStorageArea, text: Str?, is_heard: Bool = true) {
  tab.store(area, pins_key, text, is_heard: is_heard)
}

// Opens the page in a browser that holds this text from an earlier visit.
pub fn open_with_saved(area: TabStorageArea, text: Str) -> BrowserTab {
  tab = open_page()
  save_text(tab, area, text, is_heard: false)
  tab.reload()
  tab
}
