// The figures that the explorer has pinned.
import icons { Icon }

import ./figure_view { FigurePicture }
import ./pinboard
import ./probe
import ./rules/figure { Figure }
import ./rules/pins { Pin }
import ./rules/wording { caption }

pub view Collection() {
  <section class="collection" aria-labelledby="collection-title" tabindex="-1">
    <h2 id="collection-title">"Your figures"</h2>
    if pinboard.pins.is_empty() {
      <p class="hint">
        "Click a golden island and pin it. The figure that its pendulum traces is kept here."
      </p>
    } else {
      <ul>
        for pin in pinboard.pins.reversed() { <Card pin={pin}/> }
      </ul>
    }
  </section>
}

view Card(pin: Pin) {
  live release = pin.spot.release
  live figure = Figure.of(@release)

  <li class="tile" class.playing={pinboard.playing?.number == pin.number}>
    <button
      class="plain replay"
      aria-label="Replay pin {pin.number}"
      on.click={probe.visit(pin.spot)}
    >
      <span class="number">"{pin.number}"</span>
      <FigurePicture figure={@figure}/>
      <b>{pin.name}</b>
      <small>{caption(@figure.fate, @figure.period)}</small>
    </button>
    <button
      class="ghost icon small more"
      aria-label="Remove pin {pin.number}"
      on.click={pinboard.remove(pin)}
    >
      <Icon name={icons.x}/>
    </button>
  </li>
}
