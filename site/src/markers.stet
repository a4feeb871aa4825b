// What marks places on the map. The pointer goes through all of it, to the map, which asks
// `marker_at` whether it was on a pin.
import ./cursor
import ./pinboard
import ./probe
import ./rules/camera { Viewport }
import ./rules/pins { Pin }
import ./rules/spot { Spot }

pub view Markers(viewport: Viewport) {
  <div class="markers" aria-hidden="true">
    for pin in pinboard.pins {
      if viewport.pixel_of(pin.spot.release) is some((x, y)) {
        <div class="pin" style.left="{x}px" style.top="{y}px">"{pin.number}"</div>
      }
    }
    <Ring viewport={viewport} spot={probe.chosen} is_chosen/>
    if cursor.hovered is some(spot) { <Ring viewport={viewport} spot={spot}/> }
  </div>
}

// A marker's head is this many pixels above its point, as markers.css draws it, and can be clicked
// from this far away.
const marker_height = 17.0
const marker_reach = 11.0

// Where markers overlap, the newest is on top.
pub fn marker_at(viewport: Viewport, x: F64, y: F64) -> Pin? {
  pinboard.pins.last_where(pin => {
    viewport.pixel_of(pin.spot.release) is some((pin_x, pin_y))
      and (x - pin_x).hypot(y - pin_y + marker_height) <= marker_reach
  })
}

// The circle that a spot's pendulums come from. One that's too small or too large to be of use is
// drawn at the nearest size that is.
view Ring(viewport: Viewport, spot: Spot, is_chosen: Bool = false) {
  live radius = (F64(spot.reach()) / viewport.per_pixel()).clamp(4.0, 40.0)

  if viewport.pixel_of(spot.release) is some((x, y)) {
    <div
      class="ring"
      class.chosen={is_chosen}
      style.left="{x}px"
      style.top="{y}px"
      style.width="{2.0 * @radius}px"
    ></div>
  }
}
