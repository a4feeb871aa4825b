// The map, and what's drawn over it.
import browser

import ./map_picture { paint_map }
import ./navigation
import ./surveyor

pub view MapView() {
  <section class="map" aria-label="Map">
    <canvas
      id="map"
      role="img"
      aria-label="Map of releases"
      on.mount={await keep_painted(element)}
    ></canvas>
    <Progress/>
  </section>
}

// Paints at most once a frame, and only after something has changed.
fn keep_painted(canvas: HTMLCanvasElement) {
  ResizeObserver(_ => navigation.resize(F64(canvas.client_width), F64(canvas.client_height)))
    .observe(canvas)
  loop {
    (painted_view, painted_count) = (navigation.viewport, surveyor.tiles_finished)
    if painted_view is some(viewport) { paint_map(canvas, viewport) }
    await until navigation.viewport != painted_view or surveyor.tiles_finished != painted_count
    _ = await Window.next_frame()
  }
}

view Progress() {
  if surveyor.percent_done < 100 {
    <p class="progress">"Adding detail… {surveyor.percent_done}%"</p>
  }
}
