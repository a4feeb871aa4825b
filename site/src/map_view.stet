// The map, and what's drawn over it.
import browser
import extra/zoomable/buttons { Buttons }

import ./canvases
import ./map_input
import ./map_picture { paint_map }
import ./markers { Markers }
import ./navigation
import ./rules/camera { Viewport, narrowest_span, whole_map }
import ./rules/release { angle_text }
import ./rules/ruler { marks }
import ./surveyor
import ./test_switch

pub view MapView() {
  <section class="map" aria-label="Map">
    <canvas
      id="map"
      role="application"
      tabindex="0"
      aria-label="Map of releases. The arrow keys move it, and plus and minus zoom."
      class.dragging={navigation.is_dragging}
      on.mount={await keep_painted(element)}
      on.pointerdown={map_input.press(event)}
      on.pointermove={map_input.move(event)}
      on.pointerup={map_input.lift(event)}
      on.pointercancel={map_input.cancel(event)}
      on.pointerleave={map_input.leave()}
      on.wheel={map_input.turn_wheel(event)}
      on.keydown={map_input.press_key(event)}
    ></canvas>
    if navigation.viewport is some(viewport) {
      <Markers viewport={viewport}/>
      <Rulers viewport={viewport}/>
    }
    <div class="gauges">
      if surveyor.percent_done < 100 {
        <p class="progress">"Adding detail… {surveyor.percent_done}%"</p>
      }
      <p class="magnification">"Zoom ×{magnification_text(navigation.camera.magnification())}"</p>
    </div>
    <div class="zoom">
      <Buttons
        can_zoom_in={navigation.camera.whole_span() > narrowest_span}
        can_zoom_out={navigation.camera != whole_map}
        on.zoom={navigation.zoom(value)}
      />
    </div>
  </section>
}

// The map's picture changes only when one of these does.
live to_paint = (test_switch.test, navigation.viewport, surveyor.tiles_finished, canvases.density)

// Paints only after something has changed, and at most once a frame unless the test has. The other
// test's gold mustn't stay for a moment.
fn keep_painted(canvas: HTMLCanvasElement) {
  ResizeObserver(_ => navigation.resize(F64(canvas.client_width), F64(canvas.client_height)))
    .observe(canvas)
  loop {
    painted = @to_paint
    if navigation.viewport is some(viewport) { paint_map(canvas, viewport, test_switch.test) }
    await until @to_paint != painted
    if test_switch.test == painted.0 { _ = await Window.next_frame() }
  }
}

fn magnification_text(times: F64) -> Text {
  if times < 10.0 { "{times.round_to(1)}" } else { times.round().to_int_clamped().with_commas() }
}

const ruler_width = 18.0

view Rulers(viewport: Viewport) {
  // The closer the view, the more digits each label needs room for, in pixels.
  live room = 60.0 + 7.0 * viewport.camera.magnification().log10()
  live least_gap = @room * viewport.per_pixel()

  // A label that's cut off could be misread, so there are none near the ends.
  live inset = @room / 2.0 - 12.0
  live uppers =
    marks(viewport.upper_at(@inset), viewport.upper_at(viewport.frame.width - @inset), @least_gap)
  live lowers = marks(
    viewport.lower_at(viewport.frame.height - @inset - ruler_width),
    viewport.lower_at(@inset),
    @least_gap,
  )

  <div class="ruler across" aria-hidden="true">
    for angle in @uppers {
      <span style.left="{viewport.x_of(F64(angle))}px">"{angle_text(angle)}°"</span>
    }
    <b>"Upper arm →"</b>
  </div>
  <div class="ruler upward" aria-hidden="true">
    for angle in @lowers {
      <span style.top="{viewport.y_of(F64(angle))}px">"{angle_text(angle)}°"</span>
    }
    <b>"↑ Lower arm"</b>
  </div>
}
