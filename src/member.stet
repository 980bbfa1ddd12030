// How a whole column bows and buckles under thrust.
import json { Json }
import math { pi }
import ./section { Forces, Section, Stiffness }

pub type Length = F64 where 0.0 <= it <= 100_000.0, "must be from 0 to 100,000 mm"
pub type ConcreteModulus = F64 where 1.0 <= it <= 1e6, "must be from 1 to 1,000,000 MPa"
pub type SteelModulus = F64 where 0.0 <= it <= 1e6, "must be from 0 to 1,000,000 MPa"

// Each pair has the figure for Mx, and then the one for My.
pub data Member is Json {
  lengths: (Length, Length),
  eccentricities: (Length, Length),
  concrete_modulus: ConcreteModulus,
  steel_modulus: SteelModulus,
}

// A member with bars of one size.
pub type Strut {
  pub readonly member: Member,
  pub readonly buckling_thrust: F64?,  // in kN, or none if it has no length
  stiffness: Stiffness,
  reach: (F64, F64),  // L²/π² in m², which turns a curvature into the bow at mid-height
}

pub fn Strut.new(member: Member, section: Section) -> Strut {
  stiffness = section.stiffness(member.concrete_modulus, member.steel_modulus)
  reach = (reach_of(member.lengths.0), reach_of(member.lengths.1))
  Strut { member, buckling_thrust: buckling_thrust(stiffness, reach), stiffness, reach }
}

fn reach_of(length: Length) -> F64 { (length / 1e3 / pi).powi(2) }

fn determinant(stiffness: Stiffness) -> F64 {
  stiffness.xx * stiffness.yy - stiffness.xy * stiffness.xy
}

// Whether it resists bending in every direction.
fn is_stable(stiffness: Stiffness) -> Bool { stiffness.xx > 0.0 and determinant(stiffness) > 0.0 }

// The lesser root of (xx - N·reach.0)(yy - N·reach.1) = xy², in a form that allows a reach of 0.
fn buckling_thrust(stiffness: Stiffness, reach: (F64, F64)) -> F64? {
  if reach == (0.0, 0.0) { return none }
  if not is_stable(stiffness) { return 0.0 }  // Rounding can take all of a slanting sliver's.
  (first, second) = (stiffness.xx * reach.1, stiffness.yy * reach.0)
  coupling = 2.0 * stiffness.xy * reach.0.sqrt() * reach.1.sqrt()
  thrust = 2.0 * determinant(stiffness) / (first + second + (first - second).hypot(coupling))
  if thrust < F64.infinity() { thrust } else { none }
}

// The stiffness that's left under a thrust.
fn Strut.softened(self, thrust: F64) -> Stiffness {
  Stiffness {
    xx: @stiffness.xx - thrust * @reach.0,
    yy: @stiffness.yy - thrust * @reach.1,
    xy: @stiffness.xy,
  }
}

// If the thrust buckles the column, returns it divided by the buckling thrust.
pub fn Strut.buckling_ratio(self, thrust: F64) -> F64? {
  buckling = try @buckling_thrust

  // Within rounding below the buckling thrust, `bow` could give moments of the wrong sign.
  stands = thrust < buckling and is_stable(@softened(thrust))
  if thrust <= 0.0 or stands { none } else { thrust / buckling }
}

// The design load that the starting moments bow to, under a thrust that doesn't buckle the column.
pub fn Strut.bow(self, thrust: F64, mx: F64, my: F64) -> Forces {
  if @buckling_thrust is none { return Forces { thrust, mx, my } }
  left = @softened(thrust)
  a = (left.yy * mx - left.xy * my) / determinant(left)
  b = (left.xx * my - left.xy * mx) / determinant(left)
  Forces { thrust, mx: mx + thrust * a * @reach.0, my: my + thrust * b * @reach.1 }
}

// A column with bars of one size. It has a strut if it's a member, and is otherwise only a section.
pub type Reinforced { pub readonly section: Section, pub readonly strut: Strut? }

pub fn Reinforced.new(section: Section, member: Member?) -> Reinforced {
  Reinforced { section, strut: member.map(given => Strut(given, section)) }
}
