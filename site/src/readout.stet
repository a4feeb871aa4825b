// The watched spot's angles and fate, and what can be done with it.
import browser
import icons { Icon }
import widgets/toasts

import ./finder
import ./legend { FateSwatch }
import ./pinboard
import ./probe
import ./rules/release { Angle, Release, angle_text, parse_angle }
import ./rules/wording { explanation, headline }
import ./sharing

pub view Readout() {
  live release = probe.spot.release

  <section class="readout" aria-label="Release">
    <div class="angles">
      <AngleField
        label="Upper arm"
        angle={@release.upper}
        on.enter={probe.choose_at_map_zoom(Release { ..@release, upper: value })}
      />
      <AngleField
        label="Lower arm"
        angle={@release.lower}
        on.enter={probe.choose_at_map_zoom(Release { ..@release, lower: value })}
      />
    </div>
    <div class="fate">
      <FateSwatch fate={probe.verdict.fate}/>
      <h2>{headline(probe.verdict.fate, probe.verdict.test)}</h2>
      <p>{explanation(probe.verdict)}</p>
    </div>
    <div class="actions">
      <button disabled={not finder.can_find_loop} on.click={finder.find_loop()}>
        <Icon name={icons.infinity}/>"Find a loop"
      </button>
      <button
        class="primary"
        disabled={pinboard.playing is not none}
        on.click={pinboard.pin_watched_spot()}
      >
        <Icon name={icons.map_pin}/>
        if pinboard.playing is none { "Pin this swing" } else { "Pinned" }
      </button>
      <button
        class="icon"
        aria-label="Copy a link"
        data-tip="Copy a link"
        data-tip-keys="C"
        on.click={sharing.copy_link()}
      >
        <Icon name={icons.link}/>
      </button>
    </div>
  </section>
}

view AngleField(label: Str, angle: Angle, on.enter: Angle) {
  // What's being typed is kept apart, so that a cursor that strays over the map can't wipe it.
  var draft: Text? = none

  fn commit() {
    text = @draft.take() else return
    if parse_angle(text) is some(typed) {
      on.enter(typed)
    } else {
      toasts.show("An angle is a number of degrees from -180 to 180.", kind: :error)
    }
  }

  // A field is blurred when its tab or window is left too, but then it's still the active element.
  fn leave(blur: Event?) {
    if blur?.target?.as<Element>() != document.active_element { commit() }
  }

  <label>
    {label}
    <span class="input">
      <input
        aria-label={label}
        autocomplete="off"
        spellcheck="false"
        value={@draft else angle_text(angle)}
        on.input={@draft = value}
        on.keydown.enter={commit()}
        on.keydown.escape={@draft = none}
        on.blur={leave(event_of(event.handle))}
      />
      <span>"°"</span>
    </span>
  </label>
}
