// Capacity curves, which are closed slices through the loads that a section can carry.
import math { tau }
import parallel
import vectors { Vec2, vec2 }
import ./contour { Contour, refined, stays_near }
import ./section { Forces, Plane, Section }
import ./slice {
  Axis, Slice, has_full_share, has_near_share, has_passing_share, is_full, is_within_capacity,
  share_of,
}
import ./spacing { trace_loop }
import ./turning { gives_point, turned_curve }

// The curve has no center that it could be drawn round.
pub data LeftOut {}

// Returns (moment, thrust) points with no moment about the other axis. They start at pure
// compression, and include pure tension and pure bending each way.
pub fn thrust_curve(section: Section, axis: Axis) -> Contour {
  claim if succeeds and not result.is_rough and section.weakens() {
    every point in result.points {
      (mx, my) = if axis is :x { (point.x, 0.0) } else { (0.0, point.x) }
      is_full(section, Forces { thrust: point.y, mx, my })
    }
  }

  claim if succeeds and not result.is_rough {
    stays_near(section, :thrust_against(axis), result.points)
  }

  slice = Slice.thrust_against(axis)
  center = center_to_draw_round(section.with_sorted_bars(), slice) else fail LeftOut {}
  rated_curve(section, slice, center)
}

// Returns (mx, my) points at one thrust, or none if that isn't inside the section's `thrust_range`.
pub fn moment_curve(section: Section, thrust: F64) -> Contour? {
  // Each point is on the capacity, as a load case finds it or as a turning neutral axis does.
  claim if succeeds and result is some(curve) and not curve.is_rough {
    every point in curve.points {
      is_full(section, Forces { thrust, mx: point.x, my: point.y })
        or (not section.weakens()
          and any plane: Plane { gives_point(section, plane, thrust, point) })
    }
  }

  // No point is a load that would be refused, even on a rough curve.
  claim if succeeds and result is some(curve) {
    every point in curve.points {
      is_within_capacity(section, Forces { thrust, mx: point.x, my: point.y })
    }
  }

  claim if succeeds and result is some(curve) and not curve.is_rough {
    stays_near(section, :moments_at(thrust), curve.points)
  }

  sorted = section.with_sorted_bars()
  (least, greatest) = sorted.thrust_range()
  if not (least < thrust < greatest) { return none }
  slice = Slice.moments_at(thrust)
  center = center_to_draw_round(sorted, slice) else fail LeftOut {}

  // Where a curve falls, the strain limits may lie beyond the peaks.
  if not section.weakens() and turned_curve(section, thrust) is some(curve) { return curve }

  // The section's own center differs by rounding, which can break a tie between two gaps.
  rated_curve(section, slice, carried_moments(section, thrust) else center)
}

// Whether a curve is drawn doesn't depend on the order of the bars.
pub proof fn order_of_bars_loses_no_curve(a: Section, b: Section, axis: Axis, thrust: F64) {
  require identical(a.with_sorted_bars(), b.with_sorted_bars())

  claim if thrust_curve(a, axis) returns _ { not (thrust_curve(b, axis) fails LeftOut {}) }
  claim if moment_curve(a, thrust) returns _ { not (moment_curve(b, thrust) fails LeftOut {}) }
  claim if moment_curve(a, thrust) returns first and moment_curve(b, thrust) returns second {
    (first is none) == (second is none)
  }
}

// A load that the section carries, or none if the curve is to be left out. Rounding can decide
// that, so it's asked of the section with its bars sorted. The points come from the section as it
// was given, as a load case's share does.
fn center_to_draw_round(sorted: Section, slice: Slice) -> Vec2<F64>? {
  center = match slice {
    :thrust_against(_) => vec2(0.0, 0.0)
    :moments_at(thrust) => try carried_moments(sorted, thrust)
  }

  // A few loads with no balance only make a curve rough. But there's no telling where it runs if a
  // quarter have none, both far from the center and near it, as with all but rigid materials.
  can_balance = [1.0, 1.0 / 16.0, 1.0 / 256.0].any(size => {
    rated = shares_around(sorted, slice, center, size)
    rated.count(((_, share)) => share is none) < trial_count / 4
  })

  if can_balance { center } else { none }
}

// A way out from a curve's center. Any would give the same curve, but ones of a typical size and
// shape spread the points well.
fn typical_way(section: Section, slice: Slice, angle: F64) -> Vec2<F64> {
  match slice {
    :thrust_against(axis) => {
      arm = if axis is :x { section.size.y / 2000.0 } else { section.size.x / 2000.0 }  // in meters
      vec2(arm * angle.sin(), angle.cos())
    }
    :moments_at(_) => {
      (least, greatest) = section.thrust_range()
      typical = vec2(section.size.y, section.size.x).scale((greatest - least) / 8000.0)
      vec2(angle.cos(), angle.sin()).times(typical)
    }
  }
}

const trial_count = 16

// Rates loads at even steps round `center`. `size` is a part of a typical way.
fn shares_around(
  section: Section,
  slice: Slice,
  center: Vec2<F64>,
  size: F64,
) -> List<(Vec2<F64>, F64?)> {
  parallel.filled_by(trial_count, i => {
    point = center + typical_way(section, slice, tau * F64(i) / F64(trial_count)).scale(size)
    (point, share_of(section, slice.load(point)))
  })
}

// Moments that the section carries at that thrust. Those of an evenly strained section nearly
// always are. But near the greatest thrust it may have to bend, and so the least share is searched
// for.
fn carried_moments(section: Section, thrust: F64) -> Vec2<F64>? {
  slice = Slice.moments_at(thrust)
  even = section.strongest_even(if thrust < 0.0 { -1.0 } else { 1.0 })
  var best = vec2(even.mx, even.my).scale(thrust / even.thrust)
  if has_passing_share(section, slice.load(best)) { return best }

  var least = share_of(section, slice.load(best)) else F64.infinity(), step = 1.0 / 16.0
  while step > 1e-4 {
    had = least
    for (point, rated) in shares_around(section, slice, best, step) {
      if rated is some(share) and share < least { (best, least) = (point, share) }
    }

    if not (least < (1.0 - 1e-5) * had) { step /= 2.0 }
  }

  if has_passing_share(section, slice.load(best)) { best } else { none }
}

// Finds each point by rating loads, going out from `center`.
fn rated_curve(section: Section, slice: Slice, center: Vec2<F64>) -> Contour {
  claim if slice is :moments_at(_) {
    every point in result.points { is_within_capacity(section, slice.load(point)) }
  }

  claim if not result.is_rough { stays_near(section, slice, result.points) }
  claim if not result.is_rough and (slice is :moments_at(_) or section.weakens()) {
    every point in result.points { is_full(section, slice.load(point)) }
  }

  proposed = trace_loop(
    angle => slice.towards(section, center, typical_way(section, slice, angle)),
    point => point,
  )
  found = parallel.filled_by(proposed.size, i => placed_point(section, slice, center, proposed, i))
  points = found.filter_map(point => point)
  if points.size == proposed.size { return refined(section, slice, center, points) }

  // Where the share jumps past 100%, the last load that passes still shows the curve's shape.
  passing = parallel.filter(
    proposed,
    point => point != center and has_passing_share(section, slice.load(point)),
  )
  Contour { ..refined(section, slice, center, passing), is_rough: true }
}

// A proposed point, if it's on the capacity. A jump is often narrow, so if it's at one, this looks
// a little way towards each of its neighbors.
fn placed_point(
  section: Section,
  slice: Slice,
  center: Vec2<F64>,
  proposed: [Vec2<F64>],
  i: Size,
) -> Vec2<F64>? {
  claim if result is some(point) { is_placed(section, slice, point) }

  if is_placed(section, slice, proposed[i]) { return proposed[i] }
  for side in [1, -1] {
    aside = proposed[i].mix(proposed[(i + side).floor_mod(proposed.size)], 0.4)
    point = slice.towards(section, center, aside - center)
    if is_placed(section, slice, point) { return point }
  }

  none
}

// Where no material's curve falls, a thrust curve's point is a limit that was found along its own
// load. So it needs only to be near the capacity when it's rated again.
fn is_placed(section: Section, slice: Slice, point: Vec2<F64>) -> Bool {
  is_a_limit = slice is :thrust_against(_) and not section.weakens()
  load = slice.load(point)
  if is_a_limit { has_near_share(section, load) } else { has_full_share(section, load) }
}
