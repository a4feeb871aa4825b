// A figure, drawn in the color of its fate's kind.
import ./rules/figure { Figure, figure_size }

pub view FigurePicture(figure: Figure) {
  <svg
    viewBox="0 0 {figure_size} {figure_size}"
    aria-hidden="true"
    class.flips={figure.fate is :flips(_)}
    class.low={figure.fate is :too_low}
  >
    <path d={figure.path} class.dense={figure.is_dense}/>
  </svg>
}
