import vectors { vec3 }
import ./samples { Step, is_near, measured_concrete }

fn measured_section(seed: u8) -> Section {
  Section(samples.rectangular_layout(), 20, measured_concrete(seed), samples.plastic_steel())
}

// Its moments are large enough to bend the section well.
fn bending_load(thrust: Step, angle: Step) -> Vec3<F64> {
  vec3(F64(angle).cos(), F64(angle).sin(), 2.0 + F64(thrust) / 100.0).normalize_or_zero()
}

test "a bent section's way to its peak doesn't go through every wiggle of a measured curve" (
  seed: u8,
  thrust: Step,
  angle: Step,
) {
  set_time_limit(120s)
  ascent =
    ascend(measured_section(seed), bending_load(thrust, angle)) else panic("no balance was found")

  // A smooth curve takes about 50 stages. Passing each of these falls would take over 800.
  expect ascent.stages.size < 500
}

test "the peak is the same as if every ripple had been stepped through" (
  seed: u8,
  thrust: Step,
  angle: Step,
) {
  set_time_limit(120s)
  section = measured_section(seed)
  frame = Frame(section, bending_load(thrust, angle))
  machine = Machine { section, frame, lean: frame.sides.0 }
  first = machine.first_stage() else panic("no balance was found")

  // Every step is near a top that's as low as the first stage.
  slow = machine.follow_from([first], first) else panic("no balance was found")
  quick = machine.follow() else panic("no balance was found")
  expected = machine.highest(slow)?.load else panic("no balance was found")
  expect machine.highest(quick) is some(top) and is_near(top.load / expected, 1.0, 1e-6)
}
