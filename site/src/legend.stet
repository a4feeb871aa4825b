// What the map's colors mean, and the switch that chooses their test.
import ./rules/colors { Color, color_of, scale_color, share_of_scale }
import ./rules/fate { Fate, Test }
import ./rules/wording { headline }
import ./test_switch

const shades = 48

pub view Legend() {
  <div class="legend">
    <Colors test={test_switch.test}/>
    <label data-tip="Test for {Test.long.seconds} seconds" data-tip-keys="T">
      <input
        type="checkbox"
        role="switch"
        checked={test_switch.test == :long}
        on.change={test_switch.toggle()}
      />
      "Long test"
    </label>
  </div>
}

view Colors(test: Test) {
  <ul aria-label="Colors">
    <li class="flips">
      "Lower arm flips after"
      <div class="scale">
        for i in 0..shades {
          <Swatch color={scale_color((F64(i) + 0.5) / F64(shades), test)}/>
        }
        for time in [1, 3, 10, Test.short.seconds, Test.long.seconds] {
          if time > test.seconds { continue }
          <small style.left="{100.0 * share_of_scale(F64(time), test)}%">"{time} s"</small>
        }
      </div>
    </li>
    <li class.shorter={test == :short}>
      <FateSwatch fate={:outlasts}/>{headline(:outlasts, test)}
    </li>
    <li><FateSwatch fate={:too_low}/>{headline(:too_low, test)}</li>
  </ul>
}

pub view FateSwatch(fate: Fate) {
  <Swatch color={color_of(fate)} class="swatch" class.hatched={fate is :too_low}/>
}

view Swatch(color: Color, ...i) {
  <i ... style.background-color="rgb({color.red} {color.green} {color.blue})"></i>
}
