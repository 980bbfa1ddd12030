// The box round a curve, by which its points are spaced and its plot is scaled.
import vectors { Vec2, vec2 }

// The corners of the smallest box that holds the points and the origin.
pub fn bounds(points: [Vec2<F64>]) -> (Vec2<F64>, Vec2<F64>) {
  var low = vec2(0.0, 0.0), high = vec2(0.0, 0.0)
  for point in points { (low, high) = (low.min(point), high.max(point)) }
  (low, high)
}
