// Spreads a closed curve's first points evenly round it.
import math { tau }
import vectors { Vec2 }
import ./bounds { bounds }

// A curve starts with this many points, and gets more only where its lines need them.
const point_count = 32

data Stop<T> { angle: F64, state: T }

// Samples a closed curve at each quarter turn, and then splits its longest gap until there are
// enough points. Even steps of the angle would crowd them at the curve's corners.
pub fn trace_loop<T: Copy>(state_at: fn(F64) -> T, point_of: fn(T) -> Vec2<F64>) -> List<T> {
  var stops = List<Stop<T>>()
  for quarter in 0..4 {
    angle = tau * F64(quarter) / 4.0
    stops.push(Stop { angle, state: state_at(angle) })
  }

  stops.push(Stop { angle: tau, state: stops[0].state })
  while stops.size <= point_count {
    points = stops.map(stop => point_of(stop.state))
    (low, high) = bounds(points)
    gaps = List.filled_by(stops.size - 1, i => {
      // The angle counts too, or a jump where the surface folds would take all of the points.
      step = (points[i + 1] - points[i]).over(high - low).length_squared()
      step * (stops[i + 1].angle - stops[i].angle).sqrt()
    })

    longest = gaps.find_max_by(gap => gap) else panic("there are at least four gaps")
    angle = (stops[longest].angle + stops[longest + 1].angle) / 2.0
    stops.insert(longest + 1, Stop { angle, state: state_at(angle) })
  }

  stops[..point_count].map(stop => stop.state)
}
