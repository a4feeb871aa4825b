// A map of every way to let go of a double pendulum. Its rules are in rules/.
import site
import widgets/toasts
import widgets/tooltips

import ./collection { Collection }
import ./commands { run_shortcut }
import ./crew { Crew, OtherCores }
import ./help { Help }
import ./legend { Legend }
import ./map_view { MapView }
import ./readout { Readout }
import ./stage { Stage }
import ./surveyor { Album, FullAlbum }

const config = site.Config { base: "./", wasm: ["site/src/rules/patch"] }

with Crew = OtherCores {}
with Album = FullAlbum {}

view Page() {
  <main class="explorer dark" on.keydown={run_shortcut(event)}>
    <header>
      <h1>"Map of Every Swing"</h1>
      <Help/>
      <p>
        "Every point is one release of a double pendulum. Point to watch, click to choose, and zoom in to find calm islands."
      </p>
    </header>
    <div class="chart"><MapView/><Legend/></div>
    <div class="panel">
      <Stage/>
      <Readout/>
      <Collection/>
    </div>
    <toasts.ToastList/>
    <tooltips.Tooltips/>
  </main>
}
