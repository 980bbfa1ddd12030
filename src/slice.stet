// A flat slice through the loads that a section might be given, and the shares that a curve in it
// is held to.
import vectors { Vec2 }
import ./capacity { find_limit }
import ./section { Forces, Section }

pub type Axis = x | y

// Its points are (moment, thrust) with no moment about the other axis, or (mx, my) at one thrust.
pub type Slice = thrust_against(Axis) | moments_at(F64)

pub fn Slice.load(self, point: Vec2<F64>) -> Forces {
  match self {
    :thrust_against(:x) => Forces { thrust: point.y, mx: point.x, my: 0.0 }
    :thrust_against(:y) => Forces { thrust: point.y, mx: 0.0, my: point.x }
    :moments_at(thrust) => Forces { thrust, mx: point.x, my: point.y }
  }
}

// Whether the load is at the section's capacity: its share is from 99.99% to 100%, to one part in a
// million.
pub spec fn is_full(section: Section, load: Forces) -> Bool {
  find_limit(section, load) is some(limit) and 0.9999 <= limit.share <= 1.000001
}

// Whether a load case would use from 85% to 101% of the capacity.
pub spec fn is_near_capacity(section: Section, load: Forces) -> Bool {
  find_limit(section, load) is some(limit) and 0.85 <= limit.share <= 1.01
}

// Whether a load case would have a share of at most 100%, to one part in a million.
pub spec fn is_within_capacity(section: Section, load: Forces) -> Bool {
  load.is_zero() or (find_limit(section, load) is some(limit) and limit.share <= 1.000001)
}

// A point's share is 1 only to within the searches' tolerances.
const least_near = 0.85
const least_full = 0.9999
const most_passing = 1.000001
const most_near = 1.01

// Returns none if no balance is found.
pub fn share_of(section: Section, load: Forces) -> F64? {
  // A load of nothing needs no balance, so it never costs a curve.
  claim if load.is_zero() { result == 0.0 }

  if load.is_zero() { 0.0 } else { find_limit(section, load)?.share }
}

pub fn has_passing_share(section: Section, load: Forces) -> Bool {
  claim if result { is_within_capacity(section, load) }

  share_of(section, load) is some(share) and share <= most_passing
}

// The searches only propose, as they also end where the share jumps past 100%.
pub fn has_full_share(section: Section, load: Forces) -> Bool {
  claim if result { is_full(section, load) }

  share_of(section, load) is some(share) and least_full <= share <= most_passing
}

pub fn has_near_share(section: Section, load: Forces) -> Bool {
  claim if result { is_near_capacity(section, load) }

  share_of(section, load) is some(share) and least_near <= share <= most_near
}

pub fn has_near_passing_share(section: Section, load: Forces) -> Bool {
  claim if result {
    is_near_capacity(section, load) and is_within_capacity(section, load)
  }

  find_limit(section, load) is some(limit) and least_near <= limit.share <= most_passing
}
