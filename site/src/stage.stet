// The fifteen pendulums, with their clock, their controls and a tally of their fates.
import browser
import icons { Icon }

import ./canvases
import ./legend { FateSwatch }
import ./playback
import ./probe
import ./rules/fate { seconds }
import ./rules/spot { flock_size }
import ./stage_picture { paint_stage }
import ./test_switch

pub view Stage() {
  var size = (0, 0)

  fn watch_size(canvas: HTMLCanvasElement) {
    ResizeObserver(_ => @size = (canvas.client_width, canvas.client_height)).observe(canvas)
  }

  task paint {
    restart on playback.flock.lead(), probe.spot, @size, canvases.density

    await next_draw()
    paint_stage(document.element("canvas#stage"), playback.flock)
  }

  <section class="stage" aria-label="Pendulums">
    <canvas
      id="stage"
      role="img"
      aria-label="Fifteen pendulums"
      on.mount={watch_size(element)}
    ></canvas>
    <p class="harmony">{playback.flock.harmony().label}</p>
    <p class="clock">"{seconds(playback.flock.lead().steps).to_fixed(1)} s"</p>
    <Controls/>
    <Tally/>
  </section>
}

view Controls() {
  <div class="controls">
    <button
      class="ghost icon small"
      aria-label={if playback.is_paused { "Play" } else { "Pause" }}
      on.click={playback.toggle_pause()}
    >
      <Icon name={if playback.is_paused { icons.play } else { icons.pause }}/>
    </button>
    <button class="ghost icon small" aria-label="Replay" on.click={probe.replay()}>
      <Icon name={icons.rotate_ccw}/>
    </button>
    <button
      class="ghost small"
      aria-label="4× speed"
      aria-pressed={playback.is_fast}
      on.click={playback.toggle_speed()}
    >
      "4×"
    </button>
  </div>
}

// Each pendulum has a dot, which takes its color from the map once its fate has been seen.
view Tally() {
  live fates = playback.flock.swings.map(swing => swing.fate_so_far(test_switch.test))

  <div class="tally">
    <p>"{playback.flock.flipped_count()} of {flock_size} flipped"</p>
    <div class="dots" aria-hidden="true">
      for i, fate in @fates key i {
        <span>
          if fate is some(seen) { <FateSwatch fate={seen}/> }
        </span>
      }
    </div>
  </div>
}
