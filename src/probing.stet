// Finds a curve's points by rating loads, going out from its center.
import parallel
import vectors { Vec2 }
import ./contour { Contour, refined, stays_near }
import ./route { Route }
import ./section { Section }
import ./slice { has_passing_share, is_full, is_within_capacity }
import ./spacing { trace_loop }

pub fn rated_curve(section: Section, route: Route, center: Vec2<F64>) -> Contour {
  claim if route.method.placing is :full {
    every point in result.points { is_within_capacity(section, route.slice.load(point)) }
  }

  claim if not result.is_rough { stays_near(section, route.slice, result.points) }
  claim if not result.is_rough and route.method.placing is :full {
    every point in result.points { is_full(section, route.slice.load(point)) }
  }

  proposed =
    trace_loop(angle => route.towards(section, center, route.typical_way(angle)), point => point)
  found = parallel.filled_by(proposed.size, i => placed_point(section, route, center, proposed, i))
  points = found.filter_map(point => point)
  if points.size == proposed.size { return refined(section, route, center, points) }

  // Where the share jumps past 100%, the last load that passes still shows the curve's shape.
  passing = parallel.filter(
    proposed,
    point => point != center and has_passing_share(section, route.slice.load(point)),
  )
  Contour { ..refined(section, route, center, passing), is_rough: true }
}

// A proposed point, if it's on the capacity. A jump is often narrow, so if it's at one, this looks
// a little way towards each of its neighbors.
fn placed_point(
  section: Section,
  route: Route,
  center: Vec2<F64>,
  proposed: [Vec2<F64>],
  i: Size,
) -> Vec2<F64>? {
  claim if result is some(point) { route.is_placed(section, point) }

  if route.is_placed(section, proposed[i]) { return proposed[i] }
  for side in [1, -1] {
    aside = proposed[i].mix(proposed[(i + side).floor_mod(proposed.size)], 0.4)
    point = route.towards(section, center, aside - center)
    if route.is_placed(section, point) { return point }
  }

  none
}
