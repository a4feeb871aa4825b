// A button that opens the guide to the map.
import icons { Icon }
import widgets/dialog
import widgets/shortcuts

import ./commands { commands }
import ./rules/fate { Test }

pub view Help() {
  var is_open = false

  <button
    class="ghost icon"
    aria-label="How it works"
    data-tip="How it works"
    on.click={@is_open = true}
  >
    <Icon name={icons.info}/>
  </button>
  if @is_open {
    <dialog.Dialog class="help" aria-label="How it works" on.close={@is_open = false}>
      <header>
        <h2>"How it works"</h2>
        <button class="ghost icon" aria-label="Close" on.click={@is_open = false}>
          <Icon name={icons.x}/>
        </button>
      </header>
      <Guide/>
      <shortcuts.Sheet commands={commands}/>
    </dialog.Dialog>
  }
}

view Guide() {
  <p>
    <b>"The map. "</b>
    "Hang one pendulum from another, lift both arms, and let go. The two starting angles are the "
    "map's axes, with 0° straight down. Each point is swung for up to {Test.short.seconds} seconds, and "
    "colored by how soon its lower arm flips over the top."
  </p>
  <p>
    <b>"The islands. "</b>
    "Hatched points can never flip. Golden ones have the energy, but didn't flip in time. Some were "
    "only lucky, so watch the fifteen pendulums from the ring under your cursor. On a calm island "
    "they stay together. The ring covers less of the map as you zoom in."
  </p>
  <p>
    <b>"The loops. "</b>
    "Some swings repeat, and trace one clean figure. Click an island, find a loop there, and pin "
    "it. A loop repeats for the whole {Test.short.seconds}-second test, and nothing is promised after "
    "that. A pin keeps its exact angles, and replays the same swing every time."
  </p>
  <p>
    <b>"The long test. "</b>
    "Turn on Long test, by the legend, to swing each point for {Test.long.seconds} seconds. Those "
    "that were only lucky turn red, a loop that falls apart says when, and a search finds only "
    "loops that last. The islands are gray until this test reaches them. Nothing is promised after "
    "{Test.long.seconds} seconds."
  </p>
  <p>
    <b>"Getting about. "</b>
    "Drag to move, and scroll, pinch or double-click to zoom. While the map has the focus, the "
    "arrow keys, + and − do the same, and 0 shows it all."
  </p>
}
