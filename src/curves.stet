// Capacity curves, which are closed slices through the loads that a section can carry.
//
// A curve is drawn if it has a center to go round (center.stet). Its first points are found by
// rating loads (probing.stet), or for a moment curve by turning the neutral axis where that works
// (turning.stet). Then points are added where its lines need them (contour.stet).
import ./center { carried_moments, moment_center, thrust_center }
import ./contour { Contour, stays_near }
import ./probing { rated_curve }
import ./route { Route }
import ./section { Forces, Plane, Section }
import ./slice { Axis, is_full, is_within_capacity }
import ./turning { gives_point, turned_curve }

// The curve has no center that it could be drawn round.
pub data LeftOut {}

// Returns (moment, thrust) points with no moment about the other axis. They start at pure
// compression, and include pure tension and pure bending each way.
pub fn thrust_curve(section: Section, axis: Axis) -> Contour {
  claim if succeeds and not result.is_rough and section.weakens() {
    every point in result.points {
      (mx, my) = if axis is :x { (point.x, 0.0) } else { (0.0, point.x) }
      is_full(section, Forces { thrust: point.y, mx, my })
    }
  }

  claim if succeeds and not result.is_rough {
    stays_near(section, :thrust_against(axis), result.points)
  }

  center = thrust_center(section.with_sorted_bars(), axis) else fail LeftOut {}
  rated_curve(section, Route.for_thrusts(section, axis), center)
}

// Returns (mx, my) points at one thrust, or none if that isn't inside the section's `thrust_range`.
pub fn moment_curve(section: Section, thrust: F64) -> Contour? {
  // Each point is on the capacity, as a load case finds it or as a turning neutral axis does.
  claim if succeeds and result is some(curve) and not curve.is_rough {
    every point in curve.points {
      is_full(section, Forces { thrust, mx: point.x, my: point.y })
        or (not section.weakens()
          and any plane: Plane { gives_point(section, plane, thrust, point) })
    }
  }

  // No point is a load that would be refused, even on a rough curve.
  claim if succeeds and result is some(curve) {
    every point in curve.points {
      is_within_capacity(section, Forces { thrust, mx: point.x, my: point.y })
    }
  }

  claim if succeeds and result is some(curve) and not curve.is_rough {
    stays_near(section, :moments_at(thrust), curve.points)
  }

  sorted = section.with_sorted_bars()
  (least, greatest) = sorted.thrust_range()
  if not (least < thrust < greatest) { return none }
  center = moment_center(sorted, thrust) else fail LeftOut {}

  // Where a curve falls, the strain limits may lie beyond the peaks.
  if not section.weakens() and turned_curve(section, thrust) is some(curve) { return curve }

  // The section's own center differs by rounding, which can break a tie between two gaps.
  route = Route.for_moments(section, thrust)
  rated_curve(section, route, carried_moments(section, thrust) else center)
}

// Whether a curve is drawn doesn't depend on the order of the bars. Rounding can decide that, so
// it's asked of the section with its bars sorted. The points come from the section as it was given,
// as a load case's share does.
pub proof fn order_of_bars_loses_no_curve(a: Section, b: Section, axis: Axis, thrust: F64) {
  require identical(a.with_sorted_bars(), b.with_sorted_bars())

  claim if thrust_curve(a, axis) returns _ { not (thrust_curve(b, axis) fails LeftOut {}) }
  claim if moment_curve(a, thrust) returns _ { not (moment_curve(b, thrust) fails LeftOut {}) }
  claim if moment_curve(a, thrust) returns first and moment_curve(b, thrust) returns second {
    (first is none) == (second is none)
  }
}
