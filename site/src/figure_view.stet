// A figure, drawn in the color of its fate's kind in the short test.
import ./rules/figure { Figure, figure_size }

pub view FigurePicture(figure: Figure) {
  <svg
    viewBox="0 0 {figure_size} {figure_size}"
    aria-hidden="true"
    class.flips={figure.verdict.fate is :flips(_)}
    class.low={figure.verdict.fate is :too_low}
  >
    <path d={figure.path} class.dense={figure.is_dense}/>
  </svg>
}
