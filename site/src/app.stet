import site
import widgets/toasts

import ./collection { Collection }
import ./crew { Crew, OtherCores }
import ./legend { Legend }
import ./map_view { MapView }
import ./readout { Readout }
import ./stage { Stage }

const config = site.Config { base: "./", wasm: ["site/src/rules/patch"] }

with Crew = OtherCores {}

view Page() {
  <main class="explorer dark">
    <div class="chart"><MapView/><Legend/></div>
    <aside class="panel">
      <header>
        <h1>"Map of Every Swing"</h1>
        <p>"Every point is a different way to let go of a double pendulum."</p>
      </header>
      <Stage/>
      <Readout/>
      <Collection/>
    </aside>
    <toasts.ToastList/>
  </main>
}
