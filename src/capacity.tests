import vectors { Vec2, vec2 }
import ./fiber_model
import ./geometry { Outline, Point }
import ./layout { Layout }
import ./materials { Concrete }
import ./samples {
  Specimen, Step, Weakening, bilinear_concrete, channel_section, is_near, knots, plastic_steel,
  points, rectangular_section,
}

fn share(section: Section, thrust: F64, mx: F64, my: F64) -> F64 {
  rate(section, Forces { thrust, mx, my }).share() else panic("no balance was found")
}

test "pure thrust, by hand" {
  // The bars' area is 1256.637 mm², and the concrete's is 150,000 less that.
  expect is_near(share(rectangular_section(), 3603.186, 0.0, 0.0), 1.0)
  expect is_near(share(rectangular_section(), -628.3185 / 2.0, 0.0, 0.0), 0.5)
}

test "the balanced point, by hand" {
  // The far bars just yield, so the neutral axis is 262.5 mm deep. The concrete gives 675 kN at
  // 56.25 mm and 450 kN at 162.5 mm, and the bars 301.593 kN and -314.159 kN.
  expect is_near(share(rectangular_section(), 1112.434, each(293.3067, -293.3067), 0.0), 1.0)
}

test "a wholly squeezed, bent section, by hand" {
  // The pivot is 3/7 of the way down, so a strain of 0.001 at one face goes with 0.00275 at the
  // other. The concrete gives 3000 kN, less 428.571 kN at 154.762 mm from the center. The bars give
  // 301.593 kN and 140.272 kN, at 200 mm.
  concrete = Concrete(bilinear_concrete().curve.knots, 0.002)
  section = Section(samples.rectangular_layout(), 20, concrete, plastic_steel())
  expect is_near(share(section, 3013.2936, each(98.5907, -98.5907), 0.0), 1.0)
}

test "steel that fails in compression before the concrete does, by hand" {
  // At a strain of 0.001, the bars are at 200 MPa and the concrete is at 10 MPa.
  steel = materials.Steel(knots([(0.0, 0.0), (0.001, 200.0)]))
  section = Section(samples.rectangular_layout(), 20, bilinear_concrete(), steel)
  expect is_near(share(section, 1738.761, 0.0, 0.0), 1.0)
  expect not rate(section, Forces { thrust: 1739.0, mx: 0.0, my: 0.0 }).passes()
}

test "a load passes just inside the capacity, and fails just outside it" {
  expect rate(rectangular_section(), Forces { thrust: 1112.43, mx: 293.30, my: 0.0 }).passes()
  expect not rate(rectangular_section(), Forces { thrust: 1112.44, mx: 293.31, my: 0.0 }).passes()
}

test "no load uses no capacity, and a share is in proportion to its load" {
  expect share(channel_section(), 0.0, 0.0, 0.0) == 0.0
  expect share(channel_section(), 0.0, 0.0, 5e-324) == 0.0
  scale = each(1e-200, 1e-9, 1e9)
  scaled = share(channel_section(), 900.0 * scale, 80.0 * scale, -40.0 * scale)
  expect is_near(scaled / scale, share(channel_section(), 900.0, 80.0, -40.0))
}

test "the checks refuse forces that miss the load, and a strain that's past its limit" {
  section = rectangular_section()
  load = Forces { thrust: 1000.0, mx: 100.0, my: 50.0 }
  :carried(limit, plane) = rate(section, load) else panic("this load passes")
  expect is_limit(section, load, limit) and carries(section, load, plane, limit.forces)
  expect not is_limit(section, Forces { ..load, my: 50.001 }, limit)
  expect not is_limit(section, load, Limit { ..limit, share: limit.share * 0.999 })
  expect not is_limit(section, load, Limit { ..limit, forces: load, share: 1.0 })
  expect not carries(section, Forces { ..load, mx: 100.001 }, plane, limit.forces)

  crushed = Plane { at_centroid: 0.004, slope: vec2(0.0, 0.0) }
  forces = section.forces(crushed)
  expect not is_limit(section, forces, Limit { plane: crushed, forces, share: 1.0 })
  expect not carries(section, forces, crushed, forces)
  expect not Rating.unbalanced.passes()
}

test "a strain that's a millionth off its limit isn't at it, and one that's past it carries nothing" {
  section = rectangular_section()
  factor = each(1.0 - 1e-6, 1.0, 1.0 + 1e-6)
  plane = Plane { at_centroid: 0.0035 * factor, slope: vec2(0.0, 0.0) }
  forces = section.forces(plane)
  expect is_limit(section, forces, Limit { plane, forces, share: 1.0 }) == (factor == 1.0)
  expect carries(section, forces, plane, forces) == (factor <= 1.0)
}

test "the fiber model carries each load at its limit" (
  thrust: Step,
  mx: Step,
  my: Step,
  weakens: Bool,
) {
  if (thrust, mx, my) == (0, 0, 0) { return }
  load = Forces { thrust: F64(thrust) * 30.0, mx: F64(mx) * 3.0, my: F64(my) * 3.0 }
  var model = fiber_model.channel()
  if not weakens { model.concrete[3].1 = 30.0 }
  limit = find_limit(samples.channel_like(model), load) else panic("no balance was found")

  (a, b, c) = (limit.plane.at_centroid, limit.plane.slope.x, limit.plane.slope.y)
  carried = model.forces(a, b, c)
  expect is_near(carried.0, load.thrust / limit.share, 1.0)
  expect is_near(carried.1, load.mx / limit.share, 0.2)
  expect is_near(carried.2, load.my / limit.share, 0.2)

  // The centroid is at (230, 140). Nothing is past its limit.
  in_concrete = fiber_model.channel_corners.map(((x, y)) => a + b * F64(x - 230) + c * F64(y - 140))
  in_bars = model.bars.map(((x, y)) => (a + b * F64(x - 230) + c * F64(y - 140)).abs())
  expect in_concrete.all(strain => strain < 0.0038 + 1e-9)
  expect in_bars.all(strain => strain < 0.01 + 1e-9)
  expect model.survives(0.999999 * a, 0.999999 * b, 0.999999 * c)

  // Something has reached it, unless the section can peak first.
  if weakens { return }
  expect in_concrete.any(strain => is_near(strain, 0.0038, 1e-9))
    or in_bars.any(strain => is_near(strain, 0.01, 1e-9))
    or in_concrete.all(strain => strain > 0.0)
  expect model.is_at_limit(a, b, c)
}

test "the fiber model carries each load that passes" (thrust: Step, mx: Step, my: Step) {
  load = Forces { thrust: F64(thrust) * 10.0, mx: F64(mx), my: F64(my) }
  :carried(_, plane) = rate(channel_section(), load) else return
  carried = fiber_model.channel().forces(plane.at_centroid, plane.slope.x, plane.slope.y)
  expect is_near(carried.0, load.thrust, 1.0)
  expect is_near(carried.1, load.mx, 0.2) and is_near(carried.2, load.my, 0.2)
  expect fiber_model.channel().survives(plane.at_centroid, plane.slope.x, plane.slope.y)
}

test "forces that the section reaches within its limits pass" (a: Step, b: Step, c: Step) {
  section = rectangular_section()
  plane = Plane { at_centroid: F64(a) * 3e-5, slope: vec2(F64(b) * 8e-8, F64(c) * 8e-8) }
  if section.limit_ratio(plane) > 1.0 { return }
  forces = section.forces(plane)
  expect share(section, forces.thrust, forces.mx, forces.my) <= 1.0 + 1e-6
}

fn section_of(corners: [(Int, Int)], bars: [(Int, Int)], concrete: Concrete) -> Section {
  layout = Layout { outline: Outline(points(corners)), bars: points(bars), cover: 0 }
  Section(layout, 25, concrete, plastic_steel())
}

test "moving, reversing or turning the drawing changes no share" (n: Step, a: Step, b: Step) {
  (thrust, mx, my) = (F64(n) * 30.0, F64(a) * 3.0, F64(b) * 3.0)
  corners = fiber_model.channel_corners
  bars = fiber_model.channel().bars
  concrete = bilinear_concrete()
  expected = share(section_of(corners, bars, concrete), thrust, mx, my)

  moved = section_of(
    corners.reversed().map(((x, y)) => (x + 99_000, y - 70_000)),
    bars.map(((x, y)) => (x + 99_000, y - 70_000)),
    concrete,
  )
  expect is_near(share(moved, thrust, mx, my), expected, 1e-5)

  // Turning by the angle of a 3-4-5 triangle keeps every coordinate whole.
  rotated = section_of(
    corners.map(((x, y)) => ((4 * x - 3 * y) / 5, (3 * x + 4 * y) / 5)),
    bars.map(((x, y)) => ((4 * x - 3 * y) / 5, (3 * x + 4 * y) / 5)),
    concrete,
  )
  expect is_near(share(rotated, thrust, 0.6 * my + 0.8 * mx, 0.8 * my - 0.6 * mx), expected, 1e-5)
}

test "where the limit surface folds, the lower limit counts" {
  // The concrete is at its crushing strain at both 1163.9 and 1165.3 kN of this pull.
  bars = fiber_model.channel().bars
  section = section_of(fiber_model.channel_corners, bars, bilinear_concrete())
  load = Forces { thrust: -2940.0, mx: 6.0, my: -90.0 }
  expect is_near(share(section, load.thrust, load.mx, load.my), 2940.0 / 1163.9108)
  expect not rate(section, load.divided_by(2940.0 / 1164.5)).passes()
}

// An L whose bars harden after they yield. A pull that's a little off their center bends it sharply
// while only some of them have hardened, and then less as the others catch up.
fn hardening_ell(concrete: Concrete) -> Section {
  outline = Outline(points([(0, 0), (450, 0), (450, 200), (200, 200), (200, 750), (0, 750)]))
  bars = points([(50, 50), (400, 50), (400, 150), (150, 150), (150, 700), (50, 700)])
  steel = materials.Steel(knots([(0.0, 0.0), (0.0025, 500.0), (0.01, 500.0), (0.08, 620.0)]))
  Section(Layout { outline, bars, cover: 20 }, 25, concrete, steel)
}

fn weak_concrete() -> Concrete { Concrete(knots([(0.0, 0.0), (0.002, 17.0), (0.0035, 17.0)])) }

test "a pull that crushes the concrete on its way up doesn't pass" {
  section = hardening_ell(weak_concrete())
  load = Forces { thrust: -1635.0, mx: 22.6, my: -61.9 }
  expect not rate(section, load.divided_by(1.11)).passes()
  expect not rate(section, load).passes()
  expect rate(section, load.divided_by(1.11)) is :overloaded(_)
}

test "of five limits on a load's way up, the first counts" {
  // The concrete crushes at 1.007 times this load, and again at 1.021 and 1.097 times.
  section = hardening_ell(Concrete(knots([(0.0, 0.0), (0.001, 20.0)])))
  expect is_near(1.0 / share(section, -1500.0, -22.8, -56.2), 1.007, 1e-3)
}

test "a growing load is within the limits all the way up to its capacity" (a: Step, b: Step) {
  load = Forces { thrust: -1500.0, mx: F64(a) * 0.6, my: F64(b) * 0.4 - 55.0 }
  for concrete in [weak_concrete(), Concrete(knots([(0.0, 0.0), (0.001, 20.0)]))] {
    section = hardening_ell(concrete)
    capacity = load.divided_by(share(section, load.thrust, load.mx, load.my))
    for percent in 75..100 {
      part = capacity.divided_by(100.0 / F64(percent))
      expect settle(section, part, plane => carries(section, part, plane, capacity)) is not none
    }
  }
}

test "searches that fail are tried again, as they can hide a lower limit" {
  section = Specimen { shape: :rectangle, mix: :straight, bars: :plateau }.section()
  load = Forces { thrust: -360.0, mx: -4.0, my: -3.0 }
  ahead = direction(section.to_vector(load)) else panic("the load isn't zero")
  expect not section.weakens()

  // One of the first eight searches fails, and the rest find only a limit that's too high.
  tried = List.filled_by(8, i => to_limit(section, load, ahead, search(section, ahead, i))?.share)
  first = tried.filter_map(found => found)
  expect first.size < 8 and first.all(found => found < 0.526)
  expect lowest_searched(section, load, ahead) is some(limit) and is_near(limit.share, 0.683, 1e-3)
  expect is_near(share(section, load.thrust, load.mx, load.my), 0.683, 1e-3)
}

test "a load that's next to the peak of a falling curve passes" {
  // A long step towards the balance leaps over that peak.
  model = fiber_model.channel()
  section = section_of(fiber_model.channel_corners, model.bars, Concrete(knots(model.concrete)))
  expect rate(section, Forces { thrust: 2990.0, mx: -152.0, my: 119.0 }).passes()
}

// The claims on `rate` would still hold if it answered "no balance" to every load.
test "a load passes anywhere short of its limit, and fails beyond it" (n: Step, a: Step, b: Step) {
  load = Forces { thrust: F64(n) * 30.0, mx: F64(a) * 3.0, my: F64(b) * 3.0 }
  if load.is_zero() { return }
  set_time_limit(120s)
  weakening = Weakening.all.map(curves => samples.channel_like(curves.model()))
  for section in weakening + [rectangular_section()] {
    at_limit = load.divided_by(share(section, load.thrust, load.mx, load.my))
    for part in [1e-6, 0.01, 0.6, 0.999, 0.999999, 1.000001, 1.001] {
      expect rate(section, at_limit.divided_by(1.0 / part)).passes() == (part < 1.0)
    }
  }
}

test "awkward sections and curves still balance" (thrust: Step, mx: Step, my: Step) {
  set_time_limit(120s)
  stress_block = knots([(0.0, 0.0), (0.00045, 0.0), (0.000451, 25.0), (0.003, 25.0)])
  brittle = knots([(0.0, 0.0), (0.002, 60.0), (0.0025, 6.0), (0.01, 6.0)])
  for curve in [stress_block, brittle] {
    one_bar = section_of([(0, 0), (900, 0), (0, 700)], [(30, 30)], Concrete(curve))
    wall_corners = [(0, 0), (6000, 6000), (5900, 6100), (-100, 100)]
    wall = section_of(wall_corners, [(50, 150), (5850, 5950)], Concrete(curve))
    for section in [one_bar, wall] {
      expect share(section, F64(thrust) * 30.0, F64(mx), F64(my)) >= 0.0
    }
  }
}

test "a model that's loaded slowly bears 99% of a capacity, and not 101%" (
  curves: Weakening,
  n: Step,
  a: Step,
  b: Step,
) {
  set_time_limit(120s)
  (thrust, mx, my) = (F64(n) * 30.0, F64(a) * 3.0, F64(b) * 3.0)
  if (n, a, b) == (0, 0, 0) { return }
  model = curves.model()
  found = share(samples.channel_like(model), thrust, mx, my)
  for part in [0.99, 1.01] {
    factor = part / found
    expect model.bears(factor * thrust, factor * mx, factor * my) == (part < 1.0)
  }
}

type Degrees = Int where 0 <= it < 360

// Mirrors x if `flip` is -1, and then turns about the origin.
fn redrawn(at: Vec2<F64>, flip: F64, turn: Degrees) -> Vec2<F64> {
  angle = F64(turn).to_radians()
  vec2(flip * at.x, at.y).rotate(vec2(angle.cos(), angle.sin()))
}

fn redrawn_points(drawn: [Point], flip: F64, turn: Degrees) -> List<Point> {
  drawn.map(point => {
    at = redrawn(vec2(F64(point.x), F64(point.y)), flip, turn)
    (x, y) = (at.x.round().to_int(), at.y.round().to_int())
    Point { x: x else panic("it's in range"), y: y else panic("it's in range") }
  })
}

// The share once a drawing and its load are mirrored and turned, and the positions are rounded.
fn redrawn_share(
  layout: Layout,
  model: fiber_model.Model,
  load: Forces,
  flip: F64,
  turn: Degrees,
) -> F64 {
  corners = redrawn_points(layout.outline.edges.map(edge => edge.from), flip, turn)
  section = Section(
    Layout { outline: Outline(corners), bars: redrawn_points(layout.bars, flip, turn), cover: 0 },
    25,
    Concrete(knots(model.concrete), model.squash_strain),
    materials.Steel(knots(model.steel)),
  )
  moment = redrawn(vec2(load.my, load.mx), flip, turn)
  share(section, load.thrust, moment.y, moment.x)
}

test "where a curve falls, turning or mirroring the drawing changes no share" (
  curves: Weakening,
  n: Step,
  a: Step,
  b: Step,
  turn: Degrees,
) {
  set_time_limit(120s)
  model = curves.model()
  outline = Outline(points(fiber_model.channel_corners))
  load = Forces { thrust: F64(n) * 30.0, mx: F64(a) * 3.0, my: F64(b) * 3.0 }
  channel = Layout { outline, bars: points(model.bars), cover: 0 }
  for layout in [channel, samples.rectangular_layout()] {
    expected = redrawn_share(layout, model, load, 1.0, 0)
    for flip in [1.0, -1.0] {
      expect is_near(redrawn_share(layout, model, load, flip, turn), expected, 1e-4 * expected)
    }
  }
}

fn rectangle_of(concrete: Concrete, steel: [(F64, F64)]) -> Section {
  Section(samples.rectangular_layout(), 20, concrete, materials.Steel(knots(steel)))
}

test "a peak before the strain limit, by hand" {
  // The concrete is at 20 MPa and the bars at 400 MPa, long before this squash strain.
  concrete = Concrete(knots([(0.0, 0.0), (0.002, 20.0), (0.004, 4.0), (0.006, 4.0)]), 0.006)
  section = rectangle_of(concrete, [(0.0, 0.0), (0.002, 400.0), (0.02, 600.0), (0.05, 450.0)])
  expect is_near(share(section, 3477.522, 0.0, 0.0), 1.0)
  expect is_near(share(section, -753.9822, 0.0, 0.0), 1.0)
}

test "a narrow spike on a level curve isn't stepped over, by hand" {
  steel = [
    (0.0, 0.0),
    (0.002, 400.0),
    (0.03, 400.0),
    (0.0301, 600.0),
    (0.0302, 400.0),
    (0.05, 400.0),
  ]
  expect is_near(share(rectangle_of(bilinear_concrete(), steel), -753.9822, 0.0, 0.0), 1.0)
}

test "a dip counts only if the section recovers within the strain limits, by hand" {
  // The bars yield at 500 MPa, and break at 480 or at 600 MPa.
  last = each(480.0, 600.0)
  steel = [(0.0, 0.0), (0.0025, 500.0), (0.004, 450.0), (0.02, last)]
  section = rectangle_of(bilinear_concrete(), steel)
  expect is_near(share(section, -1.256637 * max(last, 500.0), 0.0, 0.0), 1.0)
}

test "an even squeeze that could only be balanced on a knife's edge isn't carried" {
  // Evenly squeezed, these bars would gain more than the concrete loses, up to 4,076 kN. But
  // they're too near the middle to stop the section from bending, however it's drawn.
  model = fiber_model.Model {
    blocks: [(0, 0, 300, 300)],
    bars: [(135, 135), (165, 135), (165, 165), (135, 165)],
    diameter: 25.0,
    concrete: [(0.0, 0.0), (0.002, 30.0), (0.005, 24.0)],
    squash_strain: 0.005,
    steel: [(0.0, 0.0), (0.005, 1000.0)],
  }

  layout = Layout { outline: samples.rectangle(300, 300), bars: points(model.bars), cover: 0 }
  load = Forces { thrust: 4000.0, mx: 0.0, my: 0.0 }
  found = redrawn_share(layout, model, load, 1.0, 0)
  expect found > 1.0
  expect is_near(redrawn_share(layout, model, load, each(1.0, -1.0), each(17, 45, 90)), found, 1e-4)
  expect model.bears(0.99 * 4000.0 / found, 0.01, 0.02)
  expect not model.bears(1.01 * 4000.0 / found, 0.01, 0.02)
}

test "the axis is that at the peak" {
  section = samples.channel_like(Weakening.to_a_fifth.model())
  limit = rate(section, Forces { thrust: 1500.0, mx: 80.0, my: 30.0 }).limit()
    else panic("no balance was found")
  expect section.limit_ratio(limit.plane) < 0.9
  expect is_near(section.forces(limit.plane).thrust * limit.share, 1500.0, 1e-3)
}

test "concrete that snaps to nothing just at the strain limit still has a capacity" {
  concrete = Concrete(knots([(0.0, 0.0), (0.002, 60.0), (0.0021, 0.0), (0.01, 0.0)]))
  section = section_of([(0, 0), (600, 346), (0, 692)], [(60, 104), (480, 346), (60, 588)], concrete)
  expect share(section, 1000.0, each(0.0, 0.01, 0.039), each(0.0, 0.004)) < 0.1
}
