// Finds a curve's center, which is a load that the section carries and that the curve goes round.
// A curve that has none is left out.
import math { tau }
import parallel
import vectors { Vec2, vec2 }
import ./route { Route }
import ./section { Section }
import ./slice { Axis, has_passing_share, share_of }

pub fn thrust_center(section: Section, axis: Axis) -> Vec2<F64>? {
  center = vec2(0.0, 0.0)
  if can_balance_round(section, Route.for_thrusts(section, axis), center) { center } else { none }
}

pub fn moment_center(section: Section, thrust: F64) -> Vec2<F64>? {
  center = try carried_moments(section, thrust)
  if can_balance_round(section, Route.for_moments(section, thrust), center) { center } else { none }
}

// A few loads with no balance only make a curve rough. But there's no telling where it runs if a
// quarter have none, both far from the center and near it, as with all but rigid materials.
fn can_balance_round(section: Section, route: Route, center: Vec2<F64>) -> Bool {
  [1.0, 1.0 / 16.0, 1.0 / 256.0].any(size => {
    rated = shares_around(section, route, center, size)
    rated.count(((_, share)) => share is none) < trial_count / 4
  })
}

const trial_count = 16

// Rates loads at even steps round `center`. `size` is a part of a typical way.
fn shares_around(
  section: Section,
  route: Route,
  center: Vec2<F64>,
  size: F64,
) -> List<(Vec2<F64>, F64?)> {
  parallel.filled_by(trial_count, i => {
    point = center + route.typical_way(tau * F64(i) / F64(trial_count)).scale(size)
    (point, share_of(section, route.slice.load(point)))
  })
}

// Moments that the section carries at that thrust. Those of an evenly strained section nearly
// always are. But near the greatest thrust it may have to bend, and so the least share is searched
// for.
pub fn carried_moments(section: Section, thrust: F64) -> Vec2<F64>? {
  route = Route.for_moments(section, thrust)
  even = section.strongest_even(if thrust < 0.0 { -1.0 } else { 1.0 })
  var best = vec2(even.mx, even.my).scale(thrust / even.thrust)
  if has_passing_share(section, route.slice.load(best)) { return best }

  var least = share_of(section, route.slice.load(best)) else F64.infinity(), step = 1.0 / 16.0
  while step > 1e-4 {
    had = least
    for (point, rated) in shares_around(section, route, best, step) {
      if rated is some(share) and share < least { (best, least) = (point, share) }
    }

    if not (least < (1.0 - 1e-5) * had) { step /= 2.0 }
  }

  if has_passing_share(section, route.slice.load(best)) { best } else { none }
}
