import vectors { vec2 }
import ./capacity { Limit }
import ./fiber_model
import ./geometry { Outline }
import ./layout { Layout }
import ./member { Member }
import ./samples { Step, channel_section, is_near, plastic_steel, points, rectangular_section }
import ./section { Plane }

fn case_of(thrust: F64, mx: F64, my: F64) -> LoadCase {
  LoadCase { name: "", load: Forces { thrust, mx, my } }
}

fn governing(section: Section, member: Member, case: LoadCase) -> Checked {
  :checked(found) = assess(Reinforced(section, member), case) else panic("it buckled")
  found
}

fn starts(case: LoadCase) -> List<(Check, F64, F64)> {
  member = Member { ..samples.member(0.0, 0.0), eccentricities: (20.0, 10.0) }
  starting_moments(Strut(member, rectangular_section()), case)
}

test "each least moment is tried both ways, beside the other axis's factored moment" {
  expect starts(LoadCase { ..case_of(1000.0, -30.0, 32.0), cmx: 0.5, cmy: 0.25 }) == [
    (:middle, -15.0, 8.0),
    (:min_plus_mx, 20.0, 8.0),
    (:min_minus_mx, -20.0, 8.0),
    (:min_plus_my, -15.0, 10.0),
    (:min_minus_my, -15.0, -10.0),
  ]
}

test "a least moment applies only if it exceeds the factored one" {
  expect starts(case_of(1000.0, each(20.0, -20.0, -21.0), each(10.0, -10.0))).size == 1
  expect starts(case_of(1000.0, 19.999999, 10.0)).size == 3

  // Each of these ties on paper.
  for percent in 1..=100 {
    case = LoadCase { ..case_of(50.0 * F64(percent), -100.0, 999.0), cmx: F64(percent) / 100.0 }
    expect starts(case).size == 1
  }
}

test "a thrust of zero or less gets only the end's check" {
  case = case_of(each(0.0, -1.0, -1e9), 30.0, 0.0)
  found = governing(rectangular_section(), samples.member(100_000.0, 100_000.0), case)
  expect found.check == :end and found.load == case.load
}

test "a case buckles at the buckling thrust, even with no moment" {
  reinforced = Reinforced(rectangular_section(), samples.member(20_000.0, 20_000.0))
  buckling = reinforced.strut?.buckling_thrust else panic("it has a length")
  part = each(1.0, 2.0)
  found = assess(reinforced, case_of(part * buckling, 0.0, 0.0))
  expect found is :buckles(ratio) and ratio == part and not found.passes()
}

fn rated(share: F64) -> Rating {
  plane = Plane { at_centroid: 0.0, slope: vec2(0.0, 0.0) }
  limit = Limit { plane, forces: Forces { thrust: 1.0, mx: 0.0, my: 0.0 }, share }
  if share <= 1.0 { :carried(limit, plane) } else { :overloaded(limit) }
}

test "a later check takes over if it's higher by over one part in 100,000, or is the first to fail" {
  share = each(0.001, 0.5, 300.0)
  expect takes_over(rated(share * 1.000011), rated(share))
  expect not takes_over(rated(share * each(0.5, 1.0, 1.000009)), rated(share))
  expect takes_over(rated(1.000001), rated(1.0)) and not takes_over(rated(1.0), rated(1.000001))
  expect takes_over(:unbalanced, rated(share)) and not takes_over(rated(share), :unbalanced)
  expect not takes_over(:unbalanced, :unbalanced) and not takes_over(:unloaded, :unloaded)
}

type Part = Int where 0 <= it <= 10

// A case and a member for the channel, from stocky ones to those that buckle.
data MemberCase {
  thrust: Step,
  moments: (Step, Step),
  factors: (Part, Part),
  lengths: (Part, Part),
  eccentricities: (Part, Part),
}

fn MemberCase.case(self) -> LoadCase {
  LoadCase {
    ..case_of(F64(@thrust) * 25.0 + 1500.0, F64(@moments.0), F64(@moments.1)),
    cmx: F64(@factors.0) / 10.0,
    cmy: F64(@factors.1) / 10.0,
  }
}

fn MemberCase.member(self) -> Member {
  Member {
    ..samples.member(F64(@lengths.0) * 1000.0, F64(@lengths.1) * 1000.0),
    eccentricities: (F64(@eccentricities.0) * 7.0, F64(@eccentricities.1) * 7.0),
  }
}

test "adding a member never lowers a share, or makes a failing case pass" (given: MemberCase) {
  section = channel_section()
  alone = assess(Reinforced(section, none), given.case())
  whole = assess(Reinforced(section, given.member()), given.case())
  expect whole.severity() >= alone.severity() and (alone.passes() or not whole.passes())
}

// The finding for the channel, once `place` has redrawn it.
fn redrawn(given: MemberCase, place: fn(Int, Int) -> (Int, Int)) -> (Bool, F64) {
  outline = Outline(points(fiber_model.channel_corners.map(((x, y)) => place(x, y))))
  bars = points(fiber_model.channel().bars.map(((x, y)) => place(x, y)))
  layout = Layout { outline, bars, cover: 0 }
  section = Section(layout, 25, samples.bilinear_concrete(), plastic_steel())
  assess(Reinforced(section, given.member()), given.case()).severity()
}

fn swapped(pair: (Part, Part)) -> (Part, Part) { (pair.1, pair.0) }

test "moving, mirroring or quarter-turning a member changes no share" (given: MemberCase) {
  expected = redrawn(given, (x, y) => (x, y))
  expect redrawn(given, (x, y) => (x + 99_000, y - 70_000)) == expected

  (mx, my) = given.moments
  mirrored = MemberCase { ..given, moments: (mx, -my) }
  turned = MemberCase {
    thrust: given.thrust,
    moments: (my, -mx),
    factors: swapped(given.factors),
    lengths: swapped(given.lengths),
    eccentricities: swapped(given.eccentricities),
  }

  for found in [redrawn(mirrored, (x, y) => (-x, y)), redrawn(turned, (x, y) => (-y, x))] {
    // The checks come in another order, so another of two that tie may govern.
    expect found.0 == expected.0 and is_near(found.1, expected.1, 1.1e-5 * expected.1)
  }
}
