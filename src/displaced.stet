// The stress of the concrete that a round bar displaces. The stress at the bar's center won't do:
// next to a step in the curve, it would take out more concrete than there is, and leave a pull.
import math { pi }
import vectors { Vec2, vec2 }
import ./materials { Concrete }

// A line across a circle of radius 1, parallel to the neutral axis and `offset` from the center.
// `area`, `first` and `second` integrate 1, the offset and its square over the circle up to that
// line. Only their differences matter.
data Chord { offset: F64, stress: F64, area: F64, first: F64, second: F64 }

fn chord_at(offset: F64, stress: F64) -> Chord {
  half_length = ((1.0 - offset) * (1.0 + offset)).sqrt()
  area = offset.asin() + offset * half_length
  cube = half_length * half_length * half_length
  Chord { offset, stress, area, first: -2.0 / 3.0 * cube, second: area / 4.0 - offset * cube / 2.0 }
}

// The strain is `center` in the middle of the circle, and up to `spread` more or less at its rim.
// Returns the mean of the stress, and the mean of the stress times its offset in radii.
pub fn mean_over_circle(concrete: Concrete, center: F64, spread: F64) -> (F64, F64) {
  (low, high) = (center - spread, center + spread)
  if high <= 0.0 { return (0.0, 0.0) }

  knots = concrete.curve.knots
  above = knots[knots.partition_point(knot => knot.strain <= low)..]
  (at_low, at_high) = (concrete.stress(low), concrete.stress(high))

  // Most bars are within one band.
  if above.is_empty() or above[0].strain >= high {
    return ((at_low + at_high) / 2.0, (at_high - at_low) / 8.0)
  }

  var total = vec2(0.0, 0.0), start = chord_at(-1.0, at_low)
  for knot in above {
    if knot.strain >= high { break }
    cut = chord_at((knot.strain - center) / spread, knot.stress)
    total += band_integral(start, cut)
    start = cut
  }

  total += band_integral(start, chord_at(1.0, at_high))
  (total.x / pi, total.y / pi)
}

// The stress times (1, offset), over a band in which the stress is linear.
fn band_integral(from: Chord, to: Chord) -> Vec2<F64> {
  if from.offset == to.offset { return vec2(0.0, 0.0) }
  slope = (to.stress - from.stress) / (to.offset - from.offset)
  at_center = from.stress - slope * from.offset
  (area, first, second) = (to.area - from.area, to.first - from.first, to.second - from.second)
  vec2(at_center * area + slope * first, at_center * first + slope * second)
}
