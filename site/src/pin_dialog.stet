// One pin's figure at full size, with its name and its exact angles.
import browser
import icons { Icon }
import widgets/dialog

import ./figure_view { FigurePicture }
import ./pinboard
import ./rules/figure { Figure }
import ./rules/pins { Pin }
import ./rules/release { angle_text }
import ./rules/wording { headline, repetition_text }
import ./test_switch

pub view PinDialog(pin: Pin, on.close) {
  live release = pin.spot.release
  live figure = Figure.of(@release)
  live verdict = @figure.verdict.under(test_switch.test)

  <dialog.Dialog class="pin-dialog" aria-label="Pin {pin.number}" on.close={on.close()}>
    <header>
      <input
        aria-label="Name"
        placeholder="Name this figure"
        maxlength="40"
        value={pin.name}
        on.input={pinboard.rename(@release, value)}
      />
      <button class="ghost icon" aria-label="Close" autofocus on.click={on.close()}>
        <Icon name={icons.x}/>
      </button>
    </header>
    <div class="picture"><FigurePicture figure={@figure}/></div>
    <p>"Released at {angle_text(@release.upper)}°, {angle_text(@release.lower)}°"</p>
    <p>
      "{headline(@verdict.fate, @verdict.test)}."
      if @verdict.repetition is some(found) { " {repetition_text(found)}." }
    </p>
    <footer>
      <button
        on.click={
          pinboard.remove(@release)
          on.close()
        }
      >
        <Icon name={icons.trash}/>"Remove pin"
      </button>
      <button on.click={Files.download(File([@figure.svg_file()], "swing-{pin.number}.svg"))}>
        <Icon name={icons.download}/>"Save as SVG"
      </button>
    </footer>
  </dialog.Dialog>
}
