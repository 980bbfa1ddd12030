// The command's three capacity curves.
import server/scenarios { CommandResult }
import ../main { run_on }
import ../printed { figure_under, lines_under }
import ../sample_files { ColumnFile, rectangle }

with scenarios

test "the curves start at capacities that were worked out by hand" {
  loads = `[{"thrust": 1}, {"thrust": 1112.434, "mx": 100, "my": 50}]`
  result = run_on(ColumnFile { ..rectangle, loads })
  for axis in ["Mx", "My"] {
    figure = figure_under(result.stdout, "20 mm bars: thrust N against {axis}\n")
    expect figure.plot.size == 23
    expect figure.plot[0].starts_with("N kN 3603.2 ") and figure.plot[22].starts_with("-628.3 ")
    expect figure.titles == "{axis} kNm N kN ".repeat(4).trim_end()
    expect figure.rows[0].starts_with("0.0 3603.2 ") and figure.rows[0].contains(" 0.0 -628.3 ")
  }

  figure = figure_under(result.stdout, "My against Mx at 1112.4 kN, with case 2 as X\n")
  expect figure.plot.size == 23 and figure.plot.count(line => line.has('X')) == 1
  expect figure.scale == "-293.3 Mx kNm 293.3"
  expect figure.rows[0].starts_with("293.3 0.0 ") and figure.rows[0].contains(" -293.3 0.0 ")
}

test "--thrust chooses the moment curve" {
  chosen = run_on(rectangle, "--thrust 1112.434")
  expect figure_under(chosen.stdout, "Mx at 1112.4 kN\n").rows[0].starts_with("293.3 0.0 ")
  beyond = run_on(rectangle, "--thrust -700")
  expect lines_under(beyond.stdout, "Mx at -700.0 kN\n")[0]
    == "There's a curve only between -628.3 and 3603.2 kN."
}

test "a plain rectangle gets its moment curve at zero thrust, with its bars in either order" {
  file = ColumnFile {
    outline: "[[0, 0], [300, 0], [300, 750], [0, 750]]",
    bars: "[[60, 60], [60, 690], [150, 60], [150, 690], [240, 60], [240, 690]]",
    sizes: "[25]",
    loads: `[{"name": "bending", "mx": 300}]`,
  }

  result = run_on(file)
  expect figure_under(result.stdout, "My against Mx at 0.0 kN, with case 1 as X\n").rows[0]
    == "413.9 0.0 0.0 141.3 -413.9 0.0 0.0 -141.3"
  expect result.exit_code == 0 and result.stdout.contains("72.5%  passes        0.0°      81.2")
  reversed = "[[240, 690], [240, 60], [150, 690], [150, 60], [60, 690], [60, 60]]"
  expect result == run_on(ColumnFile { ..file, bars: reversed })
}

test "a wall, an L and a section with bars on one side get three curves that aren't rough" {
  (file, sizes, exit_code, row) = each(
    (sample_files.glass_fiber_wall, "[10, 50]", 1, "10 mm 1100 0.12% 1 113.4% FAILS"),
    (sample_files.bars_on_one_side, "[12, 40]", 0, "12 mm 339 0.14% 1 94.9% passes"),
    (sample_files.hot_rolled_ell, "[25, 50]", 0, "25 mm 2945 0.71% 1 51.8% passes"),
  )
  result = run_on(ColumnFile { ..file, sizes })
  expect result.exit_code == exit_code and lines_under(result.stdout, "Bar sizes\n")[1] == row
  expect result.stdout.count("\nN kN ") == 2 and result.stdout.count("\nMy kNm ") == 1
  expect not result.stdout.contains("rough")
}

test "concrete that falls to a fifth gets all three curves, which show its capacity" {
  file = ColumnFile {
    ..rectangle,
    concrete: "[[0, 0], [0.002, 20], [0.004, 4], [0.006, 4]]",
    loads: `[{"thrust": 3400}]`,
  }

  result = run_on(file, "--size 20 --thrust 2500")
  expect figure_under(result.stdout, "N against Mx\n").rows[0].starts_with("0.0 3477.5 ")
  expect figure_under(result.stdout, "N against My\n").rows[0].starts_with("0.0 3477.5 ")
  figure = figure_under(result.stdout, "My against Mx at 2500.0 kN\n")
  expect figure.scale == "-121.7 Mx kNm 121.7" and figure.plot[0].starts_with("My kNm 66.1 ")
}

test "a moment curve whose share jumps is drawn, and says under its title that it's rough" {
  set_time_limit(120s)
  result = run_on(sample_files.hot_rolled_ell, "--thrust -1075")
  lines = lines_under(result.stdout, "My against Mx at -1075.0 kN\n")
  expect lines[0] == "Part of this curve is rough, so go by the shares."
  expect lines[1].starts_with("My kNm ") and result.stdout.count("rough") == 1
  expect result.exit_code == 0
}

test "a curve that can't be balanced isn't drawn" {
  set_time_limit(120s)
  result = run_on(sample_files.rigid_rectangle("1e-9"))
  for heading in ["N against Mx\n", "N against My\n", "My against Mx at 1000.0 kN\n"] {
    expect lines_under(result.stdout, heading)[..2]
      == ["No balance was found for a part of this curve.", ""]
  }
}

const longer_tables: Str = embed "reports/longer_tables.txt"

test "the whole report with longer tables, and a moment curve at a thrust that no case has" {
  expect run_on(sample_files.bars_on_one_side, "--thrust -60")
    == CommandResult { stdout: longer_tables }
}

const rough_curve: Str = embed "reports/rough_curve.txt"

test "the whole report with a rough curve" {
  set_time_limit(120s)
  expect run_on(sample_files.hot_rolled_ell, "--thrust -750")
    == CommandResult { stdout: rough_curve }
}

const slight_overload: Str = embed "reports/slight_overload.txt"

test "the whole report with a slight overload, at a thrust that's beyond the curves' range" {
  loads = `[{"name": "just over", "thrust": -628.4}, {"name": "just under", "thrust": -628.3}, {}]`
  expect run_on(ColumnFile { ..rectangle, sizes: "[16, 20]", loads })
    == CommandResult { exit_code: 1, stdout: slight_overload }
}

const curve_left_out: Str = embed "reports/curve_left_out.txt"

test "the whole report with a moment curve that's left out, as no load passes at its thrust" {
  set_time_limit(120s)
  expect run_on(sample_files.central_bars, "--thrust 4000")
    == CommandResult { stdout: curve_left_out }
}
