// What the map's colors mean.
import ./rules/colors { Color, color_of, sea_color, share_of_scale }
import ./rules/fate { Fate, Test }
import ./rules/wording { headline }

const shades = 48

pub view Legend() {
  <ul class="legend" aria-label="Colors">
    <li class="flips">
      "Lower arm flips after"
      <div class="scale">
        for i in 0..shades { <Swatch color={sea_color((F64(i) + 0.5) / F64(shades))}/> }
        for time in [1, 3, 10, Test.short.seconds] {
          <small style.left="{100.0 * share_of_scale(F64(time), :short)}%">"{time} s"</small>
        }
      </div>
    </li>
    <li><FateSwatch fate={:outlasts}/>{headline(:outlasts)}</li>
    <li><FateSwatch fate={:too_low}/>{headline(:too_low)}</li>
  </ul>
}

pub view FateSwatch(fate: Fate) {
  <Swatch color={color_of(fate)} class="swatch" class.hatched={fate is :too_low}/>
}

view Swatch(color: Color, ...i) {
  <i ... style.background-color="rgb({color.red} {color.green} {color.blue})"></i>
}
