import site

import ./map_view { MapView }

const config = site.Config { base: "./", wasm: ["site/src/rules/patch"] }

view Page() {
  <main class="explorer dark">
    <MapView/>
    <aside class="panel">
      <header>
        <h1>"Map of Every Swing"</h1>
        <p>"Every point is a different way to let go of a double pendulum."</p>
      </header>
    </aside>
  </main>
}
