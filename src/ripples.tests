import vectors { vec3 }
import ./materials { Concrete }
import ./samples { Step, is_near, knots, measured_concrete }

test "a fall is a ripple if all of it loses at most 1% of the greatest stress" {
  stresses = [0.0, 50.0, 49.5, 60.0, 59.4, 58.8, 100.0]
  curve = Concrete(knots(List.filled_by(7, i => (F64(i) / 10.0, stresses[i])))).curve
  expect curve.falls.map(fall => is_ripple(fall, curve)) == [true, false]
  expect is_near(curve.fall_between(0.0, 0.35), 1.0)
  expect is_near(deep_fall_between(curve, 0.0, 0.35), 0.25)
}

fn measured_section(seed: u8) -> Section {
  Section(samples.rectangular_layout(), 20, measured_concrete(seed), samples.plastic_steel())
}

// Its moments are large enough to bend the section well.
fn bending_load(thrust: Step, angle: Step) -> Vec3<F64> {
  vec3(F64(angle).cos(), F64(angle).sin(), 2.0 + F64(thrust) / 100.0).normalize_or_zero()
}

test "a bent section's way to its peak doesn't go through every wiggle of a measured curve" (
  seed: u8,
  thrust: Step,
  angle: Step,
) {
  set_time_limit(120s)
  ascent =
    ascend(measured_section(seed), bending_load(thrust, angle)) else panic("no balance was found")

  // A smooth curve takes about 50 stages. Passing each of these falls would take over 800.
  expect ascent.stages.size < 500
}

test "the peak is the same as if every ripple had been stepped through" (
  seed: u8,
  thrust: Step,
  angle: Step,
) {
  set_time_limit(120s)
  section = measured_section(seed)
  frame = Frame(section, bending_load(thrust, angle))
  machine = Machine { section, frame, lean: frame.sides.0 }
  first = machine.first_stage() else panic("no balance was found")
  slow = machine.follow_from([first], (from, to) => machine.any_fall(from, to))
    else panic("no balance was found")
  quick = machine.follow() else panic("no balance was found")
  expected = machine.highest(slow)?.load else panic("no balance was found")
  expect machine.highest(quick) is some(top) and is_near(top.load / expected, 1.0, 1e-6)
}
