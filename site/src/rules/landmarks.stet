// Some islands to start from. Each is a loop that `find_loop` came to, in a sweep of the whole map.
import ./release { Release, degree }
import ./spot { Spot }

pub data Landmark { key name: Text, spot: Spot }

fn landmark(name: Str, upper: F64, lower: F64, span_degrees: Int) -> Landmark {
  Landmark {
    name,
    spot: Spot { release: Release.from_degrees(upper, lower), span: span_degrees * degree },
  }
}

pub const landmarks: List<Landmark> = [
  landmark("Wings", 82.392354252, 150.827316035, 16),
  landmark("Tweezers", 175.14388674, 9.678172341, 5),
  landmark("Lotus", 117.85950312, 102.744225273, 3),
  landmark("Mask", 118.393039205, 141.627593712, 3),
  landmark("Scissors", 131.776169585, -83.261132988, 2),
  landmark("Moth", 54.351669937, -110.16999078, 10),
]
