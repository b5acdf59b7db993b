// Reads a shore from the SVG path that draws it, and measures against it, for other tests to use.

// Lengths are in the poster's units.
pub const foot = 10.0

pub data Spot { x: F64, y: F64 }
pub data Curve { from: (Int, Int), via: (Int, Int), to: (Int, Int) }

pub fn Curve.at(self, along: F64) -> Spot {
  (a, b, c) = ((1.0 - along) * (1.0 - along), 2.0 * along * (1.0 - along), along * along)
  Spot {
    x: a * F64(@from.0) + b * F64(@via.0) + c * F64(@to.0),
    y: a * F64(@from.1) + b * F64(@via.1) + c * F64(@to.1),
  }
}

pub fn curves_in(path: Str) -> Set<Curve> {
  var curves = Set<Curve>(), pen = (0, 0)
  for command in path.replace("Z", "").replace("M", "Q").split('Q') {
    match command.words().list().map(word => word.to_int() else panic("not a number")) {
      [] => {}
      [x, y] => pen = (x, y)
      [via_x, via_y, x, y] => {
        _ = curves.add(Curve { from: pen, via: (via_x, via_y), to: (x, y) })
        pen = (x, y)
      }
      else => panic("can't read {command}")
    }
  }

  curves
}

fn distance_to_line(spot: Spot, a: Spot, b: Spot) -> F64 {
  (across, down) = (b.x - a.x, b.y - a.y)
  length_squared = max(across * across + down * down, 0.000_001)
  along = (((spot.x - a.x) * across + (spot.y - a.y) * down) / length_squared).clamp(0.0, 1.0)
  (x, y) = (a.x + along * across - spot.x, a.y + along * down - spot.y)
  (x * x + y * y).sqrt()
}

// How far inland a spot is, up to a foot. It's negative at sea.
pub fn distance_inland(coast: Set<Curve>, spot: Spot) -> F64 {
  var is_inland = false, nearest = foot
  for curve in coast {
    if (F64(curve.via.1) - spot.y).abs() > 2.5 * foot { continue }
    if F64(curve.via.0) < spot.x - 2.5 * foot { continue }
    for piece in 0..4 {
      (a, b) = (curve.at(F64(piece) / 4.0), curve.at(F64(piece + 1) / 4.0))
      nearest = min(nearest, distance_to_line(spot, a, b))
      if (a.y > spot.y) == (b.y > spot.y) { continue }
      if a.x + (spot.y - a.y) * (b.x - a.x) / (b.y - a.y) > spot.x { is_inland = not is_inland }
    }
  }

  if is_inland { nearest } else { -nearest }
}
