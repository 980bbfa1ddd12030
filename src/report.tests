import ./capacity
import ./column
import ./printed { Figure, figure_under, squeezed_lines }
import ./samples { example, finding }

fn rounded(points: [Vec2<F64>]) -> List<(Text, Text)> {
  points.map(point => (fixed(point.x), fixed(point.y)))
}

test "each table has its own curve's points, for the size that's shown" {
  given = column.parse(example)
  designed = design.design(given)
  report = write(given, designed, designed.trials[3], 900.0)
  section = given.section(32)
  at_thrust = curves.moment_curve(section, 900.0) else panic("that thrust is in range")
  expect figure_under(report, "N against Mx\n").points()
    == rounded(curves.thrust_curve(section, :x).points)
  expect figure_under(report, "N against My\n").points()
    == rounded(curves.thrust_curve(section, :y).points)
  expect figure_under(report, "at 900.0 kN\n").points() == rounded(at_thrust.points)
}

test "a rough curve says so first, and a longer table still goes down its four columns" {
  points = List.filled_by(34, i => vec2(F64(i), -F64(i)))
  smooth = figure("Mx kNm", "N kN", Contour { points, is_rough: false }, none)
  expect figure("Mx kNm", "N kN", Contour { points, is_rough: true }, none)
    == "Part of this curve is rough, so go by the shares.\n" + smooth

  rows = Figure(smooth).rows
  expect rows.size == 9 and rows[0] == "0.0 0.0 9.0 -9.0 18.0 -18.0 27.0 -27.0"
  expect rows[6].ends_with(" 33.0 -33.0") and rows[8] == "8.0 -8.0 17.0 -17.0 26.0 -26.0"
}

test "a load is marked with its Mx across and its My up" {
  // This load is beyond the curve both ways, so it's the plot's bottom right corner.
  load = Forces { thrust: 1000.0, mx: 900.0, my: -700.0 }
  drawn = figure_under(moment_figure(samples.rectangular_section(), 1000.0, 1, load), "as X\n")
  expect drawn.plot.last() == "-700.0 | X" and drawn.scale.ends_with(" Mx kNm 900.0")
}

test "a case with no balance is printed as failing, and so is its size" {
  given = column.parse(example)
  findings = [capacity.Rating.unloaded, :unbalanced, :unloaded, :unloaded].map(finding)
  trial = Trial { diameter: 25, outcome: :rated(findings), has_enough_steel: true }
  designed = Design { trials: [trial], lightest_passing: none, recommended: none }
  lines = squeezed_lines(write(given, designed, trial, none))
  expect lines.has("2 wind north 2400.0 520.0 80.0 no balance FAILS")
  expect lines.has("25 mm 3927 1.64% 2 no balance FAILS")
}

// The example's report with a member of those lengths, for its 25 mm bars.
fn report_with_member(length: F64, thrust: F64?) -> List<Text> {
  given = Column { ..column.parse(example), member: samples.member(length, 0.75 * length) }
  designed = design.design(given)
  squeezed_lines(write(given, designed, designed.trials[2], thrust))
}

test "with a member, the tables show the governing check and the buckling thrust" {
  lines = report_with_member(6000.0, none)
  expect lines.has("4 uplift -450.0 120.0 0.0 end 120.0 0.0 53.7% passes 0.0° 51.1")
  expect lines.has("25 mm 3927 1.64% 15311.1 3 105.3% FAILS")
  expect lines.has("40 mm 10053 4.19% refused")
  expect report_with_member(0.0, none).has("25 mm 3927 1.64% none 3 93.3% passes")
}

test "a case that buckles has no check, and no X at any thrust" {
  lines = report_with_member(12_000.0, each(none, some(4200.0)))
  expect lines.has("1 gravity 4200.0 90.0 60.0 buckles FAILS")
  expect lines.has("Capacity with 25 mm bars: My against Mx at 4200.0 kN")
  expect not lines.any(line => line.has('X'))
}
