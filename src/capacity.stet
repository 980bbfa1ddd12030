// Finds how much of a section's capacity a load uses.
import math { pi }
import vectors { Vec3 }
import ./equilibrium { settle }
import ./loading { earlier_limit }
import ./peak { Ascent, ascend }
import ./roots { find_root }
import ./section { Forces, Plane, Section }

// The section's state at its capacity: the first strain limit that a growing load meets, or a peak
// before it. The load is `share` times `forces`.
pub data Limit { plane: Plane, forces: Forces, share: F64 }

pub type Rating =
  | unloaded
  | carried(limit: Limit, under_load: Plane)
  | overloaded(Limit)
  | unbalanced  // no balance was found

pub fn Rating.passes(self) -> Bool { self is :unloaded | :carried(_, _) }

pub fn Rating.limit(self) -> Limit? {
  match self {
    :carried(limit, _) | :overloaded(limit) => limit
    :unloaded | :unbalanced => none
  }
}

pub fn Rating.share(self) -> F64? {
  if self is :unloaded { 0.0 } else { @limit()?.share }
}

// The thrusts and both moments agree to one part in ten million of the capacity. A moment counts as
// the force that would cause it from the section's farthest reach.
pub spec fn balances(section: Section, load: Forces, forces: Forces, capacity: Forces) -> Bool {
  (arm_x, arm_y) = (section.size.x, section.size.y)
  in_bending = max((capacity.my * 1e3 / arm_x).abs(), (capacity.mx * 1e3 / arm_y).abs())
  allowed = 1e-7 * max(in_bending, capacity.thrust.abs())
  (load.thrust - forces.thrust).abs() <= allowed
    and (load.mx * 1e3 / arm_y - forces.mx * 1e3 / arm_y).abs() <= allowed
    and (load.my * 1e3 / arm_x - forces.my * 1e3 / arm_x).abs() <= allowed
}

pub fn rate(section: Section, load: Forces) -> Rating {
  // The searches only propose. A load passes only if it's within the limit, and the section's
  // forces balance the load itself with no material past the end of its curve.
  claim if result.passes() {
    load.is_zero()
      or (result is :carried(limit, plane)
        and is_limit(section, load, limit)
        and limit.share <= 1.0
        and carries(section, load, plane, limit.forces))
  }

  // The same from the engineer's side, without the checks' own words or their tolerance.
  claim if result is :carried(limit, plane) {
    section.is_within_curves(plane) and balances(section, load, section.forces(plane), limit.forces)
  }

  claim if result is :unloaded {
    load.thrust.abs() < 1e-250 and load.mx.abs() < 1e-250 and load.my.abs() < 1e-250
  }

  // A load is called an overload only if the section reaches its limit under a part of it.
  claim if result is :overloaded(limit) { is_limit(section, load, limit) and limit.share > 1.0 }

  // That state is within the curves, and it's short of a strain limit only if one of them falls.
  claim if result.limit() is some(limit) {
    section.is_within_curves(limit.plane)
      and (section.weakens() or (section.limit_ratio(limit.plane) - 1.0).abs() <= 1e-7)
  }

  // A load case gets the same capacity as a curve's point does.
  claim if result.limit() is some(limit) { identical(find_limit(section, load), some(limit)) }

  if load.is_zero() { return :unloaded }
  found = find_capacity(section, load) else return :unbalanced
  limit = found.limit
  if not (limit.share <= 1.0) { return :overloaded(limit) }

  // Next to a peak, `settle` can leap over the balance. So it's first looked for on the way up.
  guess = found.ascent?.plane_under(limit.share) else limit.plane
  if carries(section, load, guess, limit.forces) { return :carried(limit, guess) }
  plane = settle(section, load, plane => carries(section, load, plane, limit.forces))
    else return :unbalanced
  :carried(limit, plane)
}

// How far forces may be from a balance, as a part of the capacity, and a strain from its limit.
pub const tolerance = 1e-7

fn is_close(section: Section, a: Forces, b: Forces, capacity: Forces) -> Bool {
  claim if result { balances(section, a, b, capacity) }

  error = section.to_vector(a) - section.to_vector(b)
  error.is_finite()
    and error.max_abs_component() <= tolerance * section.to_vector(capacity).max_abs_component()
}

pub fn is_limit(section: Section, load: Forces, limit: Limit) -> Bool {
  ratio = section.limit_ratio(limit.plane)
  may_be_peak = section.weakens() and ratio < 1.0
  limit.share > 0.0
    and limit.forces == section.forces(limit.plane)
    and ((ratio - 1.0).abs() <= tolerance or may_be_peak)
    and is_close(section, load.divided_by(limit.share), limit.forces, limit.forces)
}

pub fn carries(section: Section, load: Forces, plane: Plane, capacity: Forces) -> Bool {
  section.limit_ratio(plane) <= 1.0 + tolerance
    and is_close(section, load, section.forces(plane), capacity)
}

// Returns the state at the load's capacity, or none if the load is zero or no balance is found.
pub fn find_limit(section: Section, load: Forces) -> Limit? {
  claim if result is some(limit) { is_limit(section, load, limit) }

  find_capacity(section, load)?.limit
}

// What `rate` claims of a limit, which each step that finds one passes on.
spec fn is_reached(section: Section, limit: Limit) -> Bool {
  section.is_within_curves(limit.plane)
    and (section.weakens() or (section.limit_ratio(limit.plane) - 1.0).abs() <= 1e-7)
}

// A limit that may be a peak comes with the way up to it.
data Capacity { limit: Limit, ascent: Ascent? }

// Where no material's curve falls, the load only grows, so its capacity is at a strain limit.
fn find_capacity(section: Section, load: Forces) -> Capacity? {
  claim if result is some(found) { is_limit(section, load, found.limit) }
  claim if result is some(found) { is_reached(section, found.limit) }

  ahead = try direction(section.to_vector(load))
  if not section.weakens() {
    return Capacity { limit: try first_strain_limit(section, load, ahead), ascent: none }
  }

  ascent = try ascend(section, ahead)
  Capacity { limit: try to_limit(section, load, ahead, ascent.peak_plane()), ascent }
}

fn first_strain_limit(section: Section, load: Forces, ahead: Vec3<F64>) -> Limit? {
  claim if result is some(limit) { is_limit(section, load, limit) }
  claim if result is some(limit) { is_reached(section, limit) }

  var lowest = try lowest_searched(section, load, ahead)

  // The searches can all miss a limit that the growing load meets sooner, or even several.
  loop {
    plane = earlier_limit(section, lowest.plane) else return lowest
    earlier = to_limit(section, load, ahead, plane) else return lowest
    if not (earlier.share > lowest.share * (1.0 + tolerance)) { return lowest }
    lowest = earlier
  }
}

// The limit surface can fold, so that a growing load meets it more than once. That's rare, but
// several searches are compared.
const limits_compared = 8
const max_attempts = 64

fn lowest_searched(section: Section, load: Forces, ahead: Vec3<F64>) -> Limit? {
  claim if result is some(limit) { is_limit(section, load, limit) }
  claim if result is some(limit) { is_reached(section, limit) }

  var lowest: Limit? = none, found = 0
  for attempt in 0..max_attempts {
    limit = to_limit(section, load, ahead, search(section, ahead, attempt)) else continue
    if lowest is none or (lowest is some(other) and limit.share > other.share) { lowest = limit }
    found += 1
    if found == limits_compared { break }
  }

  lowest
}

// Checks a plane that's proposed as the limit of a load, whose direction is `ahead`.
fn to_limit(section: Section, load: Forces, ahead: Vec3<F64>, plane: Plane) -> Limit? {
  claim if result is some(limit) { is_limit(section, load, limit) }
  claim if result is some(limit) { is_reached(section, limit) }

  forces = section.forces(plane)
  share = section.to_vector(load).dot(ahead) / section.to_vector(forces).dot(ahead)
  limit = Limit { plane, forces, share }
  if is_limit(section, load, limit) { limit } else { none }
}

// Multiples of this angle spread evenly round a circle.
const golden_angle = 2.399963229728653

// Moves and tilts the neutral axis, to find a plane at the limit whose forces point `ahead`.
//
// A section always does positive work on its own strain. So a strain that's turned a quarter circle
// to one side has forces that lean to that side, and two nested searches each start with their root
// bracketed: the inner one cancels the forces to the `side`, and the outer one those that point
// `up`. If the inner one has several roots, the outer one may end at a jump between them, so each
// attempt uses other axes and another first guess.
fn search(section: Section, ahead: Vec3<F64>, attempt: Int) -> Plane {
  first_side = ahead.unit_perpendicular() else panic("a unit vector has a perpendicular")
  side = turned(first_side, ahead.cross(first_side), golden_angle * F64(attempt))
  up = ahead.cross(side)
  guess = 1.2 * F64(attempt).sin()

  var plane = section.limit_plane(ahead), heading = ahead
  _ = find_root(-pi / 2.0, pi / 2.0, guess, tolerance / 100.0, pitch => {
    pitched = turned(ahead, up, pitch)
    _ = find_root(-pi / 2.0, pi / 2.0, guess, tolerance / 10_000.0, yaw => {
      plane = section.limit_plane(turned(pitched, side, yaw))
      heading = section.to_vector(section.forces(plane)).normalize_or_zero()
      heading.dot(side)
    })

    heading.dot(up)
  })

  plane
}

fn turned(from: Vec3<F64>, towards: Vec3<F64>, angle: F64) -> Vec3<F64> {
  from.scale(angle.cos()) + towards.scale(angle.sin())
}

// Dividing first keeps a tiny vector's length from rounding to 0.
fn direction(vector: Vec3<F64>) -> Vec3<F64>? {
  largest = vector.max_abs_component()
  vector.map(component => component / largest).normalize()
}
