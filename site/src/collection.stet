// The figures that the explorer has pinned, and those of some islands that are known already.
import icons { Icon }
import widgets/tabs

import ./figure_view { FigurePicture }
import ./pin_dialog { PinDialog }
import ./pinboard
import ./probe
import ./rules/figure { Figure }
import ./rules/landmarks { landmarks }
import ./rules/release { Release }
import ./rules/spot { Spot }
import ./rules/wording { caption }
import ./test_switch

type Shelf = known | pinned

pub view Collection() {
  var shelf = Shelf.known

  // A pin that comes or goes is worth seeing.
  task show_pins {
    run while not pinboard.pins.is_empty()
    restart on pinboard.pins.size

    @shelf = :pinned
  }

  <section class="collection" aria-label="Figures" tabindex="-1">
    <tabs.Tabs
      id="shelf"
      aria-label="Figures"
      items={Shelf.all}
      selected={@shelf}
      on.select={@shelf = value}
    >
      view label(shown) {
        if shown == :known { "Known islands" } else { "Your figures ({pinboard.pins.size})" }
      }
    </tabs.Tabs>
    <tabs.Panel id="shelf">
      if @shelf == :known { <KnownIslands/> } else { <Pins/> }
    </tabs.Panel>
  </section>
}

view KnownIslands() {
  <ul>
    for landmark in landmarks {
      <Card spot={landmark.spot} name={landmark.name} label="Visit {landmark.name}"></Card>
    }
  </ul>
}

view Pins() {
  // The dialog goes by the swing, since an unsaved pin's number can change while it's open.
  var opened: Release? = none
  live opened_pin = pinboard.pins.first_where(pin => pin.spot.release == @opened)

  // If another tab removes the pin, pinning that swing again mustn't bring the dialog back.
  task forget_removed {
    run while @opened_pin is none

    @opened = none
  }

  if @opened_pin is some(pin) { <PinDialog pin={pin} on.close={@opened = none}/> }
  if pinboard.pins.is_empty() {
    <p class="hint">
      "Click a golden island and pin it. The figure that its pendulum traces is kept here."
    </p>
  } else {
    <ul class="pins">
      for pin in pinboard.pins.reversed() {
        <Card spot={pin.spot} name={pin.name} label="Replay pin {pin.number}">
          <span class="number">"{pin.number}"</span>
          <button
            class="ghost icon small more"
            aria-label="Open pin {pin.number}"
            on.click={@opened = pin.spot.release}
          >
            <Icon name={icons.maximize_2}/>
          </button>
        </Card>
      }
    </ul>
  }
}

view Card(spot: Spot, name: Str, label: Str, children: view()) {
  live release = spot.release
  live figure = Figure.of(@release)
  live verdict = @figure.verdict.under(test_switch.test)

  // On a small screen, the pendulums may have been scrolled out of sight.
  fn visit() {
    probe.choose_at_own_zoom(spot)
    Window.scroll_into_view("stage")
  }

  <li class="tile" class.playing={probe.spot.release == @release}>
    <button class="plain replay" aria-label={label} on.click={visit()}>
      <FigurePicture figure={@figure}/>
      <b>{name}</b>
      <small class.brief={@verdict.repetition?.until is not none}>{caption(@verdict)}</small>
    </button>
    children()
  </li>
}
