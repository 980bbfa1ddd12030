// Capacity curves, which are closed slices through the section's limit surface.
import math { pi, tau }
import vectors { Vec2, vec2, vec3 }
import ./capacity { find_limit }
import ./roots { find_root }
import ./section { Forces, Section }

pub const point_count = 32

pub type Axis = x | y

pub data NoBalance {}

// Returns (moment, thrust) points with no moment about the other axis. They start at pure
// compression, and include pure tension and pure bending each way.
pub fn thrust_curve(section: Section, axis: Axis) -> List<Vec2<F64>> {
  // In meters. Any arm gives the same curve, but a typical one spreads the points well.
  arm = if axis is :x { section.size.y / 2000.0 } else { section.size.x / 2000.0 }
  trace_loop(angle => {
    (thrust, moment) = (angle.cos(), arm * angle.sin())
    load = match axis {
      :x => Forces { thrust, mx: moment, my: 0.0 }
      :y => Forces { thrust, mx: 0.0, my: moment }
    }

    limit = find_limit(section, load) else fail NoBalance {}
    vec2(moment, thrust).scale(1.0 / limit.share)
  })
}

// The thrusts at the limit when the section is evenly stretched, and evenly squeezed.
pub fn thrust_range(section: Section) -> (F64, F64) {
  stretched = section.forces(section.limit_plane(vec3(0.0, 0.0, -1.0)))
  squeezed = section.forces(section.limit_plane(vec3(0.0, 0.0, 1.0)))
  (stretched.thrust, squeezed.thrust)
}

// Returns (mx, my) points at one thrust, or none if that isn't inside `thrust_range`. The neutral
// axis turns through a full circle, and at each tilt it's moved until the thrust balances.
pub fn moment_curve(section: Section, thrust: F64) -> List<Vec2<F64>>? {
  (least, greatest) = thrust_range(section)
  if not (least < thrust < greatest) { return none }
  trace_loop(tilt => {
    var forces = Forces { thrust, mx: 0.0, my: 0.0 }
    _ = find_root(-pi / 2.0, pi / 2.0, 0.0, 1e-10, pitch => {
      strain = vec3(tilt.sin() * pitch.cos(), tilt.cos() * pitch.cos(), pitch.sin())
      forces = section.forces(section.limit_plane(strain))
      (forces.thrust - thrust) / (greatest - least)
    })

    vec2(forces.mx, forces.my)
  })
}

data Stop { angle: F64, point: Vec2<F64> }

// Samples a closed curve at each quarter turn, and then splits its longest gap until there are
// enough points. Even steps of the angle would crowd them at the curve's corners.
fn trace_loop<E>(point_at: fn(F64) -> Vec2<F64> fails E) -> List<Vec2<F64>> {
  var stops = List<Stop>()
  for quarter in 0..4 {
    angle = tau * F64(quarter) / 4.0
    stops.push(Stop { angle, point: point_at(angle) })
  }

  stops.push(Stop { angle: tau, point: stops[0].point })
  while stops.size <= point_count {
    (low, high) = bounds(stops.map(stop => stop.point))
    gaps = List.filled_by(stops.size - 1, i => {
      // The angle counts too, or a jump where the surface folds would take all of the points.
      step = (stops[i + 1].point - stops[i].point).over(high - low).length_squared()
      step * (stops[i + 1].angle - stops[i].angle).sqrt()
    })

    longest = gaps.find_max_by(gap => gap) else panic("there are at least four gaps")
    angle = (stops[longest].angle + stops[longest + 1].angle) / 2.0
    stops.insert(longest + 1, Stop { angle, point: point_at(angle) })
  }

  stops[..point_count].map(stop => stop.point)
}

// The corners of the smallest box that holds the points and the origin.
pub fn bounds(points: [Vec2<F64>]) -> (Vec2<F64>, Vec2<F64>) {
  var low = vec2(0.0, 0.0), high = vec2(0.0, 0.0)
  for point in points { (low, high) = (low.min(point), high.max(point)) }
  (low, high)
}
