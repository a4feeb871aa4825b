// What the map's colors mean.
import ./rules/colors { outlasts_color, sea_color, share_of_scale, too_low_color, Color }
import ./rules/fate { test_seconds }

const shades = 48

pub view Legend() {
  <ul class="legend" aria-label="Colors">
    <li class="flips">
      "Lower arm flips after"
      <div class="scale">
        for i in 0..shades { <Swatch color={sea_color((F64(i) + 0.5) / F64(shades))}/> }
        for time in [1, 3, 10, test_seconds] {
          <small style.left="{100.0 * share_of_scale(F64(time))}%">"{time} s"</small>
        }
      </div>
    </li>
    <li><Swatch color={outlasts_color}/>"Outlasts the {test_seconds} s test"</li>
    <li class="too-low"><Swatch color={too_low_color}/>"Too little energy to flip"</li>
  </ul>
}

view Swatch(color: Color) {
  <i style.background-color="rgb({color.red} {color.green} {color.blue})"></i>
}
