import math { pi }
import ./fiber_model
import ./geometry { Outline, Point }
import ./samples {
  Step, bilinear_concrete, channel_section, ell, is_near, plastic_steel, points,
  rectangular_section, without_bars,
}

fn plane(at_centroid: F64, x: F64, y: F64) -> Plane { Plane { at_centroid, slope: vec2(x, y) } }

test "a drawing that's moved, reversed or begun at another corner gives the very same section" (
  x: i16,
  y: i16,
  first: u8,
  is_reversed: Bool,
) {
  corners = points(fiber_model.channel_corners + [(-7, 33)])
  bars = points(fiber_model.channel().bars)
  start = Int(first) % corners.size
  var redrawn = corners[start..] + corners[..start]
  if is_reversed { redrawn.reverse() }

  drawn = layout_moved_by(corners, bars, 0, 0)
  moved = layout_moved_by(redrawn, bars, 3001 * Int(x), 3001 * Int(y))
  expect section_of(moved) == section_of(drawn) and moved.outline.area() == drawn.outline.area()
  shift = moved.outline.centroid() - drawn.outline.centroid()
  expect is_near(shift.x, 3.001 * F64(x)) and is_near(shift.y, 3.001 * F64(y))
}

test "with its bars sorted, a section is the very same in whatever order they were listed" (
  swaps: List<(u8, u8)>,
) {
  corners = points(fiber_model.channel_corners)
  bars = points(fiber_model.channel().bars)
  var shuffled = copy bars
  for (a, b) in swaps { shuffled.swap(Int(a) % bars.size, Int(b) % bars.size) }
  expect section_of(layout_moved_by(corners, shuffled, 0, 0)).with_sorted_bars()
    == section_of(layout_moved_by(corners, bars, 0, 0)).with_sorted_bars()
}

fn layout_moved_by(corners: [Point], bars: [Point], x: Int, y: Int) -> Layout {
  Layout {
    outline: Outline(corners.map(corner => Point { x: corner.x + x, y: corner.y + y })),
    bars: bars.map(bar => Point { x: bar.x + x, y: bar.y + y }),
    cover: 0,
  }
}

fn section_of(layout: Layout) -> Section {
  Section(layout, 20, bilinear_concrete(), plastic_steel())
}

test "even strain loads the bars and the concrete that they don't displace" {
  steel_area = 400.0 * pi
  forces = rectangular_section().forces(plane(0.001, 0.0, 0.0))
  expect is_near(forces.thrust, (10.0 * (150_000.0 - steel_area) + 200.0 * steel_area) / 1e3)
  expect is_near(forces.mx, 0.0) and is_near(forces.my, 0.0)
}

test "a triangle of stress on one corner is a pyramid" {
  // The stress is 20 MPa at the corner (300, 500), and 0 at 100 mm along each face.
  forces = without_bars(samples.rectangle(300, 500)).forces(plane(-0.006, 2e-5, 2e-5))
  thrust = 20.0 * 5000.0 / 3.0 / 1e3
  expect is_near(forces.thrust, thrust)
  expect is_near(forces.mx, thrust * 0.225) and is_near(forces.my, thrust * 0.125)
}

test "concrete never pulls, and carries nothing once it's all stretched" (
  a: Step,
  b: Step,
  c: Step,
) {
  section = without_bars(Outline(points(fiber_model.channel_corners)))
  tilted = plane(F64(a) * 2e-5, F64(b) * 5e-8, F64(c) * 5e-8)
  forces = section.forces(tilted)
  expect forces.thrust >= -1e-9
  if section.strain_range(tilted).1 <= 0.0 {
    expect forces == Forces { thrust: 0.0, mx: 0.0, my: 0.0 }
  }
}

type Megapascals = Int where 0 <= it <= 60

test "whatever its curve, concrete pushes only from the squeezed side of the axis" (
  stresses: [Megapascals; 4],
  a: Step,
  b: Step,
  c: Step,
) {
  middle = List.filled_by(4, i => (F64(i + 1) * 5e-4, F64(stresses[i])))
  concrete = Concrete(samples.knots([(0.0, 0.0)] + middle + [(0.0035, 1.0)]))
  layout = Layout { outline: ell(), bars: [], cover: 0 }
  section = Section(layout, 20, concrete, plastic_steel())
  tilted = plane(F64(a) * 2e-5, F64(b) * 5e-8, F64(c) * 5e-8)
  forces = section.forces(tilted)
  expect forces.thrust >= -1e-9
  if forces.thrust > 1e-3 {
    acts_at = vec2(forces.my, forces.mx).scale(1e3 / forces.thrust)
    expect 0.0 < tilted.strain(acts_at) <= section.strain_range(tilted).1
  }
}

// What's left of the forces without the steel's, in N and mm, as the thrust times (x, y, 1).
fn concrete_alone(section: Section, tilted: Plane) -> Vec3<F64> {
  forces = section.forces(tilted)
  var rest = vec3(forces.my * 1e6, forces.mx * 1e6, forces.thrust * 1e3)
  for bar in section.bars {
    rest -= Vec3.of(bar, 1.0).scale(section.bar_area * section.steel.stress(tilted.strain(bar)))
  }

  rest
}

test "a stress block that just reaches a corner bar's center doesn't pull" {
  layout = Layout { outline: samples.rectangle(300, 300), bars: points([(282, 282)]), cover: 2 }
  expect layout.misfits(32).is_empty()
  block = Concrete(samples.knots([(0.0, 0.0), (0.0006, 0.0), (0.000601, 40.0), (0.003, 40.0)]))
  section = Section(layout, 32, block, plastic_steel())

  // The strain is 0.00277 at the corner, and 0.00061 at the bar.
  expect concrete_alone(section, plane(-0.01523, 6e-5, 6e-5)).z > 0.0
}

type Radius = Int where 3 <= it <= 75

test "whatever the bars displace, the concrete that's left pushes from the squeezed side" (
  stresses: [Megapascals; 4],
  radius: Radius,
  b: Step,
  c: Step,
) {
  middle = List.filled_by(4, i => (1e-3 + F64(i) * 1e-5, F64(stresses[i])))
  curve = [(0.0, 0.0), (0.000999, 0.0)] + middle + [(0.0035, 1.0)]

  // A bar touches both faces at each corner.
  (near, far) = (radius, 300 - radius)
  bars = points([(near, near), (far, near), (far, far), (near, far)])
  layout = Layout { outline: samples.rectangle(300, 300), bars, cover: 0 }
  expect layout.misfits(Diameter(2 * radius)).is_empty()
  section = Section(layout, Diameter(2 * radius), Concrete(samples.knots(curve)), plastic_steel())

  bent = plane(0.0, F64(b) * 1e-6, F64(c) * 1e-6)
  for step in 1..=70 {
    greatest = F64(step) * 5e-5
    tilted = Plane { ..bent, at_centroid: greatest - section.strain_range(bent).1 }
    push = concrete_alone(section, tilted)
    expect push.z >= -1e-3
    if push.z > 1.0 {
      expect 0.0 < tilted.strain(push.xy().scale(1.0 / push.z)) <= greatest + 1e-9
    }
  }
}

test "clipping agrees with a sum over fibers" (a: Step, b: Step, c: Step) {
  tilted = plane(F64(a) * 2e-5, F64(b) * 5e-8, F64(c) * 5e-8)
  forces = channel_section().forces(tilted)
  (thrust, mx, my) =
    fiber_model.channel().forces(tilted.at_centroid, tilted.slope.x, tilted.slope.y)
  expect is_near(forces.thrust, thrust, 0.2)
  expect is_near(forces.mx, mx, 0.05) and is_near(forces.my, my, 0.05)
}

test "each of the three limits can be the first" {
  expect is_near(rectangular_section().limit_ratio(plane(0.0, 0.0, 0.0035 / 250.0)), 1.0)
  expect is_near(rectangular_section().limit_ratio(plane(-0.025, 0.0, 0.0)), 0.5)
  expect is_near(channel_section().limit_ratio(plane(0.002, 0.0, 0.0)), 1.0)
}

test "a strain that's scaled to its limit is at the fiber model's limit" {
  // The first steel breaks before the concrete fails, even when both are squeezed.
  model = fiber_model.Model {
    ..fiber_model.channel(),
    squash_strain: each(0.001, 0.002, 0.0038),
    steel: [(0.0, 0.0), (each(0.0015, 0.003, 0.01), 400.0)],
  }

  section = samples.channel_like(model)
  for even in [-9.0, -1.0, 0.1, 1.0, 3.0, 5.0, 9.0] {
    for x in -2..=2 {
      for y in -2..=2 {
        limit = section.limit_plane(vec3(F64(x), F64(y), even))
        expect model.is_at_limit(limit.at_centroid, limit.slope.x, limit.slope.y)
      }
    }
  }
}

test "a measured curve's forces are the same when its parts are added a run at a time" (
  seed: u8,
  a: Step,
  b: Step,
  c: Step,
) {
  // It's the difference of two curves that only rise, whose parts are added one by one.
  measured = samples.measured_concrete(seed)
  ramp = measured.curve.knots.map(knot => Knot { ..knot, stress: 1e5 * knot.strain })
  raised =
    measured.curve.knots.map(knot => Knot { ..knot, stress: knot.stress + 1e5 * knot.strain })
  expect measured.curve.run_below(0, 1.0) is not none
  expect Concrete(raised).curve.run_below(0, 1.0) is none

  layout = Layout { outline: samples.ell(), bars: points([(50, 50), (550, 150)]), cover: 0 }
  plane = Plane { at_centroid: F64(a) * 3e-5, slope: vec2(F64(b) * 8e-8, F64(c) * 8e-8) }
  found = [measured, Concrete(raised), Concrete(ramp)].map(concrete => {
    Section(layout, 20, concrete, plastic_steel()).concrete_resultant(plane)
  })

  // If the neutral axis only touches a corner, all three are nothing but rounding.
  expect (found[1] - found[2] - found[0]).length() <= 1e-10 * found[1].length() + 1e-30
}
