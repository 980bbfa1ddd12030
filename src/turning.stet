// Finds a moment curve by turning the neutral axis through a full circle, at the strain limit.
// That's quicker than rating loads, but it can't find a peak that comes before the limit.
import math { pi }
import parallel
import vectors { Vec2, vec2, vec3 }
import ./capacity { find_limit, tolerance }
import ./contour { Contour, refined, stays_near }
import ./roots { find_root }
import ./route { Route }
import ./section { Plane, Section }
import ./slice {
  Slice, has_near_passing_share, has_passing_share, is_full, is_near_capacity, is_within_capacity,
}
import ./spacing { trace_loop }

// Whether the plane is at the section's limit, with the point's moments and that thrust. The thrust
// may be off by one part in ten million of the range of thrusts.
pub spec fn gives_point(section: Section, plane: Plane, thrust: F64, point: Vec2<F64>) -> Bool {
  (least, greatest) = section.thrust_range()
  forces = section.forces(plane)
  (section.limit_ratio(plane) - 1.0).abs() <= 1e-7
    and section.is_within_curves(plane)
    and (forces.thrust - thrust).abs() <= 1e-7 * (greatest - least)
    and identical(point, vec2(forces.mx, forces.my))
}

// Returns none if some point can't be put on the capacity this way.
pub fn turned_curve(section: Section, thrust: F64) -> Contour? {
  claim if result is some(curve) {
    every point in curve.points {
      load = Slice.moments_at(thrust).load(point)
      is_within_capacity(section, load)
        and is_near_capacity(section, load)
        and (is_full(section, load)
          or any plane: Plane { gives_point(section, plane, thrust, point) })
    }
  }

  claim if result is some(curve) and not curve.is_rough {
    stays_near(section, :moments_at(thrust), curve.points)
  }

  planes =
    trace_loop(tilt => plane_at_thrust(section, thrust, tilt), plane => moments(section, plane))

  // Where the limit surface folds, these planes may be on an outer layer of it. They're drawn in
  // towards their middle, so that has to be within the capacity.
  var middle = vec2(0.0, 0.0)
  for plane in planes {
    middle += moments(section, plane).scale(1.0 / F64(planes.size))
  }

  route = Route.for_moments(section, thrust)
  if not has_passing_share(section, route.slice.load(middle)) { return none }
  points = parallel.map(planes, traced => {
    checked_point(section, thrust, drawn_in(section, thrust, traced, middle))
  }) catch OffCapacity {} {
    return none
  }

  refined(section, route, middle, points)
}

data OffCapacity {}

// The searches only propose, as they also end at a jump past what's wanted.
fn checked_point(section: Section, thrust: F64, plane: Plane) -> Vec2<F64> {
  claim if succeeds { gives_point(section, plane, thrust, result) }
  claim if succeeds {
    load = Slice.moments_at(thrust).load(result)
    is_within_capacity(section, load) and is_near_capacity(section, load)
  }

  (least, greatest) = section.thrust_range()
  is_at_limit = (section.limit_ratio(plane) - 1.0).abs() <= tolerance
  is_balanced = (section.forces(plane).thrust - thrust).abs() <= tolerance * (greatest - least)
  if not (is_at_limit and is_balanced) { fail OffCapacity {} }
  point = moments(section, plane)
  if not has_near_passing_share(section, Slice.moments_at(thrust).load(point)) {
    fail OffCapacity {}
  }

  point
}

// If the plane's moments would be an overload, finds the limit between them and `middle`.
fn drawn_in(section: Section, thrust: F64, plane: Plane, middle: Vec2<F64>) -> Plane {
  outer = moments(section, plane)
  if has_passing_share(section, Slice.moments_at(thrust).load(outer)) { return plane }
  var nearest = plane
  _ = find_root(0.0, 1.0, 0.9, tolerance / 10.0, part => {
    limit =
      find_limit(section, Slice.moments_at(thrust).load(middle.mix(outer, part))) else return 1.0
    nearest = limit.plane
    limit.share - 1.0
  })

  nearest
}

fn moments(section: Section, plane: Plane) -> Vec2<F64> {
  forces = section.forces(plane)
  vec2(forces.mx, forces.my)
}

// Moves a neutral axis that has that tilt until the thrust balances.
fn plane_at_thrust(section: Section, thrust: F64, tilt: F64) -> Plane {
  (least, greatest) = section.thrust_range()
  var plane = Plane { at_centroid: 0.0, slope: vec2(0.0, 0.0) }
  _ = find_root(-pi / 2.0, pi / 2.0, 0.0, 1e-10, pitch => {
    strain = vec3(tilt.sin() * pitch.cos(), tilt.cos() * pitch.cos(), pitch.sin())
    plane = section.limit_plane(strain)
    (section.forces(plane).thrust - thrust) / (greatest - least)
  })

  plane
}
