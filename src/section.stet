// The forces that a cross-section carries under a given strain. Compression is positive.
part integration

import vectors { Vec2, Vec3, vec2, vec3 }
import ./displaced { mean_over_circle }
import ./layout { Diameter, Layout, area_of_bar }
import ./materials { Concrete, Curve, Knot, Steel }
import ./runs { Run }

// In kN and kNm, about the outline's centroid. A positive `mx` squeezes the side where y is
// greatest, and a positive `my` the side where x is greatest.
pub data Forces { thrust: F64, mx: F64, my: F64 }

// Forces so small that a float couldn't hold their share of a capacity count as zero.
pub fn Forces.is_zero(self) -> Bool { @thrust.abs() + @mx.abs() + @my.abs() < 1e-250 }

pub fn Forces.divided_by(self, divisor: F64) -> Forces {
  Forces { thrust: @thrust / divisor, mx: @mx / divisor, my: @my / divisor }
}

// Plane sections stay plane, so strain is linear. `slope` is per mm, and points to the squeezed
// side.
pub data Plane { at_centroid: F64, slope: Vec2<F64> }

pub fn Plane.strain(self, point: Vec2<F64>) -> F64 { @at_centroid + @slope.dot(point) }

// Lengths are in mm. `corners` go counterclockwise, and they and `bars` are measured from the
// outline's centroid.
pub type Section {
  pub readonly size: Vec2<F64>,  // how far the outline reaches from the centroid, in x and in y
  corners: List<Vec2<F64>>,
  bars: List<Vec2<F64>>,
  bar_area: F64,
  bar_radius: F64,
  pub readonly concrete: Concrete,
  steel: Steel,
}

pub fn Section.new(
  layout: Layout,
  diameter: Diameter,
  concrete: Concrete,
  steel: Steel,
) -> Section {
  // Everything is measured and listed from the leftmost corner, so that even the rounding is the
  // same however the outline was drawn. Where there are several limits, rounding can pick one.
  drawn = layout.outline.edges.map(edge => edge.from)
  first = layout.outline.leftmost()
  datum = drawn[first]
  (signed_area, centroid) = layout.outline.area_and_centroid(datum)
  step = if signed_area < 0.0 { -1 } else { 1 }
  corners = List.filled_by(drawn.size, i => {
    drawn[(first + step * i).floor_mod(drawn.size)].mm_from(datum) - centroid
  })

  var size = vec2(0.0, 0.0)
  for corner in corners { size = size.max(corner.abs()) }
  bars = layout.bars.map(bar => bar.mm_from(datum) - centroid)
  Section {
    size,
    corners,
    bars,
    bar_area: area_of_bar(diameter),
    bar_radius: F64(diameter) / 2.0,
    concrete,
    steel,
  }
}

// The bars' forces are added up in their order, which changes the rounding. This section is the
// same, down to that, however they were listed.
pub fn Section.with_sorted_bars(self) -> Section {
  Section { ..self, bars: @bars.sorted_by(bar => (bar.x, bar.y)) }
}

// In kNm². `xx` resists Mx, `yy` resists My, and `xy` couples the two.
pub data Stiffness { xx: F64, yy: F64, xy: F64 }

// The elastic stiffness in bending, for moduli in MPa. The concrete's is over the whole outline,
// with nothing deducted for the bars.
pub fn Section.stiffness(self, concrete_modulus: F64, steel_modulus: F64) -> Stiffness {
  // Each edge makes a triangle with the centroid.
  var in_concrete = vec3(0.0, 0.0, 0.0), from = @corners[@corners.size - 1]
  for to in @corners {
    in_concrete += (squares(from) + squares(to) + squares(from + to)).scale(from.cross(to) / 24.0)
    from = to
  }

  var in_bars = vec3(0.0, 0.0, 0.0)
  for bar in @bars { in_bars += squares(bar).scale(@bar_area) }
  total = in_concrete.scale(concrete_modulus / 1e9) + in_bars.scale(steel_modulus / 1e9)
  Stiffness { xx: total.x, yy: total.y, xy: total.z }
}

// y², x² and xy, which go with a Stiffness's xx, yy and xy.
fn squares(point: Vec2<F64>) -> Vec3<F64> {
  vec3(point.y * point.y, point.x * point.x, point.x * point.y)
}

// The least and the greatest strain in the concrete.
pub fn Section.strain_range(self, plane: Plane) -> (F64, F64) {
  claim result.1.is_nan() or every corner in @corners { plane.strain(corner) <= result.1 }

  var least = F64.infinity(), greatest = -F64.infinity()
  for corner in @corners {
    least = min(least, plane.strain(corner))
    greatest = max(greatest, plane.strain(corner))
  }

  (least, greatest)
}

// The greatest strain in the concrete, whether it's squeezed or stretched.
pub fn Section.largest_strain(self, strain: Vec3<F64>) -> F64 {
  (least, greatest) = @strain_range(@to_plane(strain))
  max(-least, greatest)
}

// The product of two strains, averaged over the corners.
pub fn Section.mean_product(self, a: Vec3<F64>, b: Vec3<F64>) -> F64 {
  (first, second) = (@to_plane(a), @to_plane(b))
  @corners.sum(corner => first.strain(corner) * second.strain(corner)) / F64(@corners.size)
}

// Up to this strain, both curves are straight and no limit is reached.
pub fn Section.straight_strain(self) -> F64 {
  min(@concrete.squash_strain, min(@concrete.curve.knots[1].strain, @steel.curve.knots[1].strain))
}

// Whether either material's curve ever falls.
pub fn Section.weakens(self) -> Bool {
  not (@concrete.curve.falls.is_empty() and @steel.curve.falls.is_empty())
}

// The greatest part of a fall that a bar, or the most squeezed concrete, passes between two
// strains.
pub fn Section.fall_between(self, a: Vec3<F64>, b: Vec3<F64>) -> F64 {
  max(@concrete.curve.fall_between(@most_squeezed(a), @most_squeezed(b)), @bar_fall_between(a, b))
}

pub fn Section.most_squeezed(self, strain: Vec3<F64>) -> F64 { @strain_range(@to_plane(strain)).1 }

// The greatest part of a fall that a bar passes between two strains.
pub fn Section.bar_fall_between(self, a: Vec3<F64>, b: Vec3<F64>) -> F64 {
  (from, to) = (@to_plane(a), @to_plane(b))
  var greatest = 0.0
  for bar in @bars {
    in_bar = @steel.curve.fall_between(from.strain(bar).abs(), to.strain(bar).abs())
    greatest = max(greatest, in_bar)
  }

  greatest
}

// No concrete is squeezed, and no bar is squeezed or stretched, past the last strain on its curve,
// to about one part in ten million. Strain is linear, so the concrete's is greatest at a corner.
pub spec fn Section.is_within_curves(self, plane: Plane) -> Bool {
  crushing = 1.00000011 * @concrete.curve.last_strain()
  breaking = 1.00000011 * @steel.curve.last_strain()
  (every corner in @corners { plane.strain(corner) <= crushing })
    and every bar in @bars { plane.strain(bar).abs() <= breaking }
}

// How near the plane is to failing the section, as a factor that's 1 at the first limit to be
// reached.
pub fn Section.limit_ratio(self, plane: Plane) -> F64 {
  claim if result <= 1.0000001 { @is_within_curves(plane) }

  (least, greatest) = @strain_range(plane)
  crushing_strain = @concrete.curve.last_strain()

  // Once the whole section is squeezed, the limit turns about the fiber that's at the squash strain
  // when the neutral axis is at the far face. This is pivot C of Eurocode 2.
  at_pivot = least + (greatest - least) * @concrete.squash_strain / crushing_strain
  var ratio = max(greatest / crushing_strain, at_pivot / @concrete.squash_strain)

  var in_bars = 0.0
  for done, bar in @bars {
    invariant in_bars.is_nan()
      or every other in @bars[..done] { plane.strain(other).abs() <= in_bars }

    in_bars = max(in_bars, plane.strain(bar).abs())
  }

  proof ratio_bounds_strain(greatest, crushing_strain)            // for the concrete
  proof ratio_bounds_strain(in_bars, @steel.curve.last_strain())  // for the bars
  max(ratio, in_bars / @steel.curve.last_strain())
}

// A quotient is rounded, so it gives a bound that's a hair wider.
proof fn ratio_bounds_strain(strain: F64, limit: F64) {
  require 0.9e-9 <= limit <= 1.0

  claim if strain / limit <= 1.0000001 { strain <= 1.00000011 * limit }
}

// Searches work on forces and strains as vectors, in the order (my, mx, thrust). The section's size
// makes the three parts comparable, and the dot product of the two vectors is the work done.
pub fn Section.to_vector(self, forces: Forces) -> Vec3<F64> {
  vec3(forces.my * 1e3 / @size.x, forces.mx * 1e3 / @size.y, forces.thrust)
}

pub fn Section.to_plane(self, strain: Vec3<F64>) -> Plane {
  Plane { at_centroid: strain.z, slope: strain.xy().over(@size) }
}

pub fn Section.to_strain(self, plane: Plane) -> Vec3<F64> {
  Vec3.of(plane.slope.times(@size), plane.at_centroid)
}

// Scales a strain vector, which mustn't be zero, until the section reaches its limit.
pub fn Section.limit_plane(self, strain: Vec3<F64>) -> Plane {
  @to_plane(strain.scale(1.0 / @limit_ratio(@to_plane(strain))))
}

// The forces at the greatest thrust of an even squeeze, if `sign` is 1, or of an even stretch, if
// it's -1. That's at the limit, or else at a knot on the way there.
pub fn Section.strongest_even(self, sign: F64) -> Forces {
  limit = @limit_plane(vec3(0.0, 0.0, sign))
  var strongest = @forces(limit)
  if not @weakens() { return strongest }
  for knot in @concrete.curve.knots + @steel.curve.knots {
    if knot.strain >= limit.at_centroid.abs() { continue }
    forces = @forces(@to_plane(vec3(0.0, 0.0, sign * knot.strain)))
    if forces.thrust.abs() > strongest.thrust.abs() { strongest = forces }
  }

  strongest
}

// The most that the section carries when it's evenly stretched, and evenly squeezed.
pub fn Section.thrust_range(self) -> (F64, F64) {
  (@strongest_even(-1.0).thrust, @strongest_even(1.0).thrust)
}

pub fn Section.forces(self, plane: Plane) -> Forces {
  var total = @concrete_resultant(plane)
  for bar in @bars {
    total += vec3(bar.x, bar.y, 1.0).scale(@bar_area * @steel.stress(plane.strain(bar)))
  }

  Forces { thrust: total.z / 1e3, mx: total.y / 1e6, my: total.x / 1e6 }
}
