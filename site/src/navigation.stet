// Where the explorer is looking.
import ./rules/camera { Camera, Frame, Viewport, whole_map }

var camera = whole_map

// There's none until the map's box has been measured.
var frame: Frame? = none

pub live viewport = @frame.map(size => Viewport { camera: @camera, frame: size })

pub fn resize(width: F64, height: F64) {
  if width >= 1.0 and height >= 1.0 { @frame = Frame { width, height } }
}
