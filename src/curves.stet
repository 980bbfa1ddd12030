// Capacity curves, which are closed slices through the loads that a section can carry.
import math { tau }
import parallel
import vectors { Vec2, vec2 }
import ./contour { Contour, refined, stays_near }
import ./route { Route }
import ./section { Forces, Plane, Section }
import ./slice { Axis, has_passing_share, is_full, is_within_capacity, share_of }
import ./spacing { trace_loop }
import ./turning { gives_point, turned_curve }

// The curve has no center that it could be drawn round.
pub data LeftOut {}

// Returns (moment, thrust) points with no moment about the other axis. They start at pure
// compression, and include pure tension and pure bending each way.
pub fn thrust_curve(section: Section, axis: Axis) -> Contour {
  claim if succeeds and not result.is_rough and section.weakens() {
    every point in result.points {
      (mx, my) = if axis is :x { (point.x, 0.0) } else { (0.0, point.x) }
      is_full(section, Forces { thrust: point.y, mx, my })
    }
  }

  claim if succeeds and not result.is_rough {
    stays_near(section, :thrust_against(axis), result.points)
  }

  center = thrust_center(section.with_sorted_bars(), axis) else fail LeftOut {}
  rated_curve(section, Route.for_thrusts(section, axis), center)
}

// Returns (mx, my) points at one thrust, or none if that isn't inside the section's `thrust_range`.
pub fn moment_curve(section: Section, thrust: F64) -> Contour? {
  // Each point is on the capacity, as a load case finds it or as a turning neutral axis does.
  claim if succeeds and result is some(curve) and not curve.is_rough {
    every point in curve.points {
      is_full(section, Forces { thrust, mx: point.x, my: point.y })
        or (not section.weakens()
          and any plane: Plane { gives_point(section, plane, thrust, point) })
    }
  }

  // No point is a load that would be refused, even on a rough curve.
  claim if succeeds and result is some(curve) {
    every point in curve.points {
      is_within_capacity(section, Forces { thrust, mx: point.x, my: point.y })
    }
  }

  claim if succeeds and result is some(curve) and not curve.is_rough {
    stays_near(section, :moments_at(thrust), curve.points)
  }

  sorted = section.with_sorted_bars()
  (least, greatest) = sorted.thrust_range()
  if not (least < thrust < greatest) { return none }
  center = moment_center(sorted, thrust) else fail LeftOut {}

  // Where a curve falls, the strain limits may lie beyond the peaks.
  if not section.weakens() and turned_curve(section, thrust) is some(curve) { return curve }

  // The section's own center differs by rounding, which can break a tie between two gaps.
  route = Route.for_moments(section, thrust)
  rated_curve(section, route, carried_moments(section, thrust) else center)
}

// Whether a curve is drawn doesn't depend on the order of the bars. Rounding can decide that, so
// it's asked of the section with its bars sorted. The points come from the section as it was given,
// as a load case's share does.
pub proof fn order_of_bars_loses_no_curve(a: Section, b: Section, axis: Axis, thrust: F64) {
  require identical(a.with_sorted_bars(), b.with_sorted_bars())

  claim if thrust_curve(a, axis) returns _ { not (thrust_curve(b, axis) fails LeftOut {}) }
  claim if moment_curve(a, thrust) returns _ { not (moment_curve(b, thrust) fails LeftOut {}) }
  claim if moment_curve(a, thrust) returns first and moment_curve(b, thrust) returns second {
    (first is none) == (second is none)
  }
}

// A load that the section carries, or none if the curve is to be left out.
fn thrust_center(section: Section, axis: Axis) -> Vec2<F64>? {
  center = vec2(0.0, 0.0)
  if can_balance_round(section, Route.for_thrusts(section, axis), center) { center } else { none }
}

// Likewise.
fn moment_center(section: Section, thrust: F64) -> Vec2<F64>? {
  center = try carried_moments(section, thrust)
  if can_balance_round(section, Route.for_moments(section, thrust), center) { center } else { none }
}

// A few loads with no balance only make a curve rough. But there's no telling where it runs if a
// quarter have none, both far from the center and near it, as with all but rigid materials.
fn can_balance_round(section: Section, route: Route, center: Vec2<F64>) -> Bool {
  [1.0, 1.0 / 16.0, 1.0 / 256.0].any(size => {
    rated = shares_around(section, route, center, size)
    rated.count(((_, share)) => share is none) < trial_count / 4
  })
}

const trial_count = 16

// Rates loads at even steps round `center`. `size` is a part of a typical way.
fn shares_around(
  section: Section,
  route: Route,
  center: Vec2<F64>,
  size: F64,
) -> List<(Vec2<F64>, F64?)> {
  parallel.filled_by(trial_count, i => {
    point = center + route.typical_way(tau * F64(i) / F64(trial_count)).scale(size)
    (point, share_of(section, route.slice.load(point)))
  })
}

// Moments that the section carries at that thrust. Those of an evenly strained section nearly
// always are. But near the greatest thrust it may have to bend, and so the least share is searched
// for.
fn carried_moments(section: Section, thrust: F64) -> Vec2<F64>? {
  route = Route.for_moments(section, thrust)
  even = section.strongest_even(if thrust < 0.0 { -1.0 } else { 1.0 })
  var best = vec2(even.mx, even.my).scale(thrust / even.thrust)
  if has_passing_share(section, route.slice.load(best)) { return best }

  var least = share_of(section, route.slice.load(best)) else F64.infinity(), step = 1.0 / 16.0
  while step > 1e-4 {
    had = least
    for (point, rated) in shares_around(section, route, best, step) {
      if rated is some(share) and share < least { (best, least) = (point, share) }
    }

    if not (least < (1.0 - 1e-5) * had) { step /= 2.0 }
  }

  if has_passing_share(section, route.slice.load(best)) { best } else { none }
}

// Finds each point by rating loads, going out from `center`.
fn rated_curve(section: Section, route: Route, center: Vec2<F64>) -> Contour {
  claim if route.method.placing is :full {
    every point in result.points { is_within_capacity(section, route.slice.load(point)) }
  }

  claim if not result.is_rough { stays_near(section, route.slice, result.points) }
  claim if not result.is_rough and route.method.placing is :full {
    every point in result.points { is_full(section, route.slice.load(point)) }
  }

  proposed =
    trace_loop(angle => route.towards(section, center, route.typical_way(angle)), point => point)
  found = parallel.filled_by(proposed.size, i => placed_point(section, route, center, proposed, i))
  points = found.filter_map(point => point)
  if points.size == proposed.size { return refined(section, route, center, points) }

  // Where the share jumps past 100%, the last load that passes still shows the curve's shape.
  passing = parallel.filter(
    proposed,
    point => point != center and has_passing_share(section, route.slice.load(point)),
  )
  Contour { ..refined(section, route, center, passing), is_rough: true }
}

// A proposed point, if it's on the capacity. A jump is often narrow, so if it's at one, this looks
// a little way towards each of its neighbors.
fn placed_point(
  section: Section,
  route: Route,
  center: Vec2<F64>,
  proposed: [Vec2<F64>],
  i: Size,
) -> Vec2<F64>? {
  claim if result is some(point) { route.is_placed(section, point) }

  if route.is_placed(section, proposed[i]) { return proposed[i] }
  for side in [1, -1] {
    aside = proposed[i].mix(proposed[(i + side).floor_mod(proposed.size)], 0.4)
    point = route.towards(section, center, aside - center)
    if route.is_placed(section, point) { return point }
  }

  none
}
