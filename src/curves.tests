import vectors { Vec2, vec2, vec3 }
import ./bounds { bounds }
import ./capacity { rate }
import ./materials { Concrete, Steel }
import ./sample_files { ColumnFile, rigid_rectangle }
import ./samples { Specimen, Weakening, channel_section, is_near, knots, rectangular_section }
import ./slice { Slice }

fn is_at_capacity(section: Section, thrust: F64, mx: F64, my: F64) -> Bool {
  rate(section, Forces { thrust, mx, my }).share() is some(share) and is_near(share, 1.0, 1e-5)
}

test "a thrust curve runs from the squash load to the bars' full pull, and back" {
  points = thrust_curve(rectangular_section(), each(Axis.all)).points
  expect points.size == 32
  expect is_near(points[0].x, 0.0) and is_near(points[0].y, 3603.186, 1e-3)
  expect is_near(points[16].x, 0.0) and is_near(points[16].y, -628.319, 1e-3)
  expect points[1..16].all(point => point.x > 0.0) and points[17..].all(point => point.x < 0.0)
  expect points.count(point => is_near(point.y, 0.0)) == 2
}

test "each point of a thrust curve uses all of the capacity" {
  section = channel_section()
  expect thrust_curve(section, :x).points
    .all(point => is_at_capacity(section, point.y, point.x, 0.0))
  expect thrust_curve(section, :y).points
    .all(point => is_at_capacity(section, point.y, 0.0, point.x))
}

test "each point of a moment curve uses all of the capacity" {
  section = channel_section()
  thrust = each(-500.0, 0.0, 1000.0, 2500.0)
  points = moment_curve(section, thrust)?.points else panic("the section can carry that thrust")
  expect points.size == 32
  expect points.filter(point => not is_at_capacity(section, thrust, point.x, point.y)) == []
}

// Its concrete keeps `last_stress` of its 20 MPa at the end of the curve.
fn weakening_concrete(last_stress: F64) -> Concrete {
  Concrete(knots([(0.0, 0.0), (0.002, 20.0), (0.004, last_stress), (0.006, last_stress)]))
}

fn weakening_section(last_stress: F64) -> Section {
  Section(
    samples.rectangular_layout(),
    20,
    weakening_concrete(last_stress),
    samples.plastic_steel(),
  )
}

fn shares(section: Section, thrust: F64, points: [Vec2<F64>]) -> List<F64> {
  points.map(point => {
    rate(section, Forces { thrust, mx: point.x, my: point.y }).share() else panic("it balances")
  })
}

test "a moment curve for concrete that weakens doesn't go round overloads" {
  section = weakening_section(12.0)
  points = moment_curve(section, 2600.0)?.points else panic("that thrust is in range")
  expect shares(section, 2600.0, points).filter(share => share > 1.000001) == []
}

test "there's no moment curve at a thrust that's an overload with any moment" {
  section = sample_files.central_bars.section()
  expect not rate(section, Forces { thrust: 4000.0, mx: 0.0, my: 0.0 }).passes()
  expect moment_curve(section, 4000.0) fails LeftOut {}
}

test "the range of thrusts ends at the peaks, and not at weaker states after them, by hand" {
  concrete = Concrete(weakening_concrete(4.0).curve.knots, 0.006)
  steel = Steel(knots([(0.0, 0.0), (0.002, 400.0), (0.02, 600.0), (0.05, 450.0)]))
  (least, greatest) = Section(samples.rectangular_layout(), 20, concrete, steel).thrust_range()
  expect is_near(least, -753.982, 1e-3) and is_near(greatest, 3477.522, 1e-3)
}

test "a moment curve starts at the balanced point that was worked out by hand" {
  points =
    moment_curve(rectangular_section(), 1112.434)?.points else panic("that thrust is in range")
  expect is_near(points[0].x, 293.3067, 1e-3) and is_near(points[0].y, 0.0)
}

test "there's no moment curve at a thrust that the section can't carry" {
  expect moment_curve(rectangular_section(), each(-628.4, 3603.2)) is none
}

test "a moment curve is left out if a quarter of the loads round its center have no balance" {
  set_time_limit(120s)
  section = rigid_rectangle("1e-9").section()
  expect carried_moments(section.with_sorted_bars(), 1000.0) is not none
  expect moment_curve(section, 1000.0) fails LeftOut {}
}

test "a moment curve is found at any thrust within the range, even next to its ends" {
  set_time_limit(120s)
  section = if each(true, false) { channel_section() } else { rectangular_section() }
  (least, greatest) = section.thrust_range()
  part = each(1e-12, 1e-4, 0.1, 0.5, 0.9, 1.0 - 1e-4, 1.0 - 1e-12)
  expect moment_curve(section, least + part * (greatest - least)) is some(curve)
    and curve.points.size == 32
  expect moment_curve(section, least) is none and moment_curve(section, greatest) is none
}

// An overload reads at least 100.1%, however slight it is.
fn reads_100_percent(section: Section, thrust: F64, mx: F64, my: F64) -> Bool {
  rate(section, Forces { thrust, mx, my }) is :carried(limit, _) and limit.share > 0.99999
}

test "where a curve falls, each point of all three curves reads 100.0% as a load case" {
  set_time_limit(120s)
  section = samples.channel_like(each(Weakening.all).model())
  expect thrust_curve(section, :x).points
    .all(point => reads_100_percent(section, point.y, point.x, 0.0))
  expect thrust_curve(section, :y).points
    .all(point => reads_100_percent(section, point.y, 0.0, point.x))
  for thrust in [-300.0, 0.0, 1000.0, 2400.0] {
    points = moment_curve(section, thrust)?.points else panic("that thrust is in range")
    expect points.size >= 32
    expect points.all(point => reads_100_percent(section, thrust, point.x, point.y))

    // They go once round, counterclockwise, and so enclose an area.
    count = points.size
    expect List.filled_by(count, i => points[i].cross(points[(i + 1) % count])).sum() > 1000.0
  }
}

// The shares of load cases at a curve's points and the middles of its lines, if they're outside 85%
// to 101%. A case with no balance reads -1.
fn stray_shares(
  section: Section,
  points: [Vec2<F64>],
  load_at: fn(Vec2<F64>) -> Forces,
) -> List<F64> {
  middles = List.filled_by(points.size, i => (points[i] + points[(i + 1) % points.size]).scale(0.5))
  found = (middles + points).map(point => rate(section, load_at(point)).share() else -1.0)
  found.filter(share => not (0.85 <= share <= 1.01))
}

fn with_mx(point: Vec2<F64>) -> Forces { Forces { thrust: point.y, mx: point.x, my: 0.0 } }

// Whether a ray from the point crosses the curve an odd number of times.
fn encloses(points: [Vec2<F64>], point: Vec2<F64>) -> Bool {
  crossings(points.map(other => other - point)).count(x => x > 0.0) % 2 == 1
}

// Where the lines of a closed curve cross the x axis, from left to right.
fn crossings(points: [Vec2<F64>]) -> List<F64> {
  var found = List<F64>()
  for i, from in points {
    to = points[(i + 1) % points.size]
    if (from.y < 0.0) != (to.y < 0.0) { found.push(from.mix(to, from.y / (from.y - to.y)).x) }
  }

  found.sorted_by(x => x)
}

test "a load that fails is outside the curve of a wall with glass fiber bars" {
  section = sample_files.glass_fiber_wall.section()
  points = thrust_curve(section, :x).points
  expect not encloses(points, vec2(-600.0, -400.0)) and encloses(points, vec2(-480.0, -320.0))
  expect stray_shares(section, points, with_mx) == []
}

test "with bars on one side, the curve reaches out towards their full pull" {
  section = sample_files.bars_on_one_side.section()
  points = thrust_curve(section, :x).points

  // By hand, the bars yield at -147.6 kN.
  expect -147.6 < bounds(points).0.y < 0.85 * -147.6
  expect stray_shares(section, points, with_mx) == []
}

test "load cases along a thrust curve use from 85% to 101% of the capacity" (
  specimen: Specimen,
  axis: Axis,
) {
  set_time_limit(120s)
  section = specimen.section()
  curve = thrust_curve(section, axis)
  expect not curve.is_rough
  expect stray_shares(section, curve.points, point => {
    if axis is :x { with_mx(point) } else { Forces { thrust: point.y, mx: 0.0, my: point.x } }
  }) == []

  // The points go clockwise, in order.
  angles = curve.points[1..].map(point => (-point.x).atan2(-point.y))
  expect angles.is_sorted()
}

type Percent = Int where -99 <= it <= 99

// That percentage of the most that the section carries when it's evenly stretched or squeezed.
fn thrust_at(section: Section, percent: Percent) -> F64 {
  (least, greatest) = section.thrust_range()
  F64(percent) / 100.0 * if percent < 0 { -least } else { greatest }
}

// The moment curve at a thrust that's in range, or none if it's left out.
fn drawn_moments(section: Section, thrust: F64) -> Contour? {
  found = moment_curve(section, thrust) catch LeftOut {} { return none }
  some(found else panic("that thrust is in range"))
}

test "load cases along a moment curve use from 85% to 101% of the capacity" (
  specimen: Specimen,
  percent: Percent,
) {
  set_time_limit(120s)
  section = specimen.section()
  thrust = thrust_at(section, percent)

  // Next to the greatest thrust, it may be that no load passes.
  found = drawn_moments(section, thrust)
  expect found is not none or percent > 90
  curve = found else return
  if curve.is_rough { return }
  expect stray_shares(section, curve.points, point => Forces { thrust, mx: point.x, my: point.y })
    == []
}

test "next to the greatest thrust, a moment curve is left out if no load is found to pass" {
  set_time_limit(120s)
  section = Specimen { shape: each(:one_bar, :triangle), mix: :block, bars: :strand }.section()
  expect carried_moments(section, thrust_at(section, 99)) is none
  expect drawn_moments(section, thrust_at(section, 99)) is none
  expect drawn_moments(section, thrust_at(section, 90)) is not none
}

test "an L with hot-rolled steel has a moment curve under uplift" {
  section = sample_files.hot_rolled_ell.section()
  curve = moment_curve(section, -350.0) else panic("that thrust is in range")
  found = crossings(curve.points) + crossings(curve.points.map(point => vec2(point.y, point.x)))
  expect not curve.is_rough and found.size == 4

  // The lines between the points cut a little off the curve.
  for i, moment in [-325.6, 176.3, -520.5, 362.0] { expect is_near(found[i] / moment, 1.0, 0.02) }
}

// Any strain within the limits gives a load that may pass. If it does, it needs a curve round it.
test "there's a moment curve at the thrust of any load that passes" (
  specimen: Specimen,
  a: Percent,
  b: Percent,
  c: Percent,
) {
  set_time_limit(120s)
  if (a, b, c) == (0, 0, 0) { return }
  section = specimen.section()
  load = section.forces(section.limit_plane(vec3(F64(a), F64(b), F64(c)))).divided_by(1.005)
  if rate(section, load).passes() { expect moment_curve(section, load.thrust) succeeds }
}

test "each shape has a moment curve under uplift, with steel that has a yield plateau" {
  set_time_limit(480s)
  section = Specimen { shape: each(samples.Shape.all), mix: :straight, bars: :plateau }.section()
  expect moment_curve(section, thrust_at(section, each(-15, -85))) is some(curve)
    and curve.points.size >= 32
}

test "there's a moment curve where only loads that bend the section pass" {
  // Here the moments that go with an even squeeze are an overload, at 100.8%.
  set_time_limit(120s)
  section = Specimen { shape: :triangle, mix: :block, bars: :strand }.section()
  curve = moment_curve(section, 6904.0) else panic("that thrust is in range")
  expect not curve.is_rough
  expect stray_shares(section, curve.points, point => Slice.moments_at(6904.0).load(point)) == []
}

fn has_thrust_curve(section: Section, axis: Axis) -> Bool {
  _ = thrust_curve(section, axis) catch LeftOut {} { return false }
  true
}

test "where rounding decides which loads balance, the bars' order doesn't decide what's drawn" {
  set_time_limit(120s)
  given = rigid_rectangle("3e-9")
  shuffled = ColumnFile { ..given, bars: "[[250, 50], [50, 450], [250, 450], [50, 50]]" }
  expect has_thrust_curve(given.section(), :y) == has_thrust_curve(shuffled.section(), :y)
}

test "loads far outside a moment curve that have no balance don't cost the curve" {
  set_time_limit(120s)
  section = rigid_rectangle("3e-9").section().with_sorted_bars()
  expect moment_center(section, 1000.0) is not none
}
