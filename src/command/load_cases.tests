// The command's tables of load cases and bar sizes.
import server/scenarios
import ../main { run_on }
import ../printed { lines_under }
import ../sample_files { ColumnFile, rectangle }

with scenarios

test "cases are listed in their order, with shares that were worked out by hand" {
  loads = """
    [\{"name": "z", "thrust": 556.217, "mx": -146.65335}, \{"name": "a", "thrust": 3242.867},
     \{}, \{"name": "a", "thrust": -157.08}]
    """
  result = run_on(ColumnFile { ..rectangle, loads })
  expect result.exit_code == 0 and result.stderr == ""
  expect lines_under(result.stdout, "Load cases with 20 mm bars\n") == [
    "# Case Thrust kN Mx kNm My kNm Share Result Axis angle Depth mm",
    "1 z 556.2 -146.7 0.0 50.0% passes 180.0° 262.5",
    "2 a 3242.9 0.0 0.0 90.0% passes outside",
    "3 0.0 0.0 0.0 0.0% passes",
    "4 a -157.1 0.0 0.0 25.0% passes outside",
    "",
    "Bar sizes",
    "Size Steel mm² Steel Worst case Share Result",
    "20 mm 1257 0.84% 2 90.0% passes",
    "",
    "Recommended: 20 mm bars.",
  ]
}

test "each size has its own row, and the lightest that passes is the one shown" {
  // The second case is half of the balanced point about the weak axis. There the neutral axis is
  // 145.83 mm deep. The concrete gives 625 kN at 31.25 mm and 416.667 kN at 90.278 mm, and the bars
  // 276.460 kN and -314.159 kN.
  loads = `[{"thrust": -500}, {"thrust": 501.984, "my": 79.0825}]`
  result = run_on(ColumnFile { ..rectangle, sizes: "[25, 16, 41, 20]", loads })
  expect result.exit_code == 0
  expect lines_under(result.stdout, "Load cases with 20 mm bars\n")[1..=9] == [
    "1 -500.0 0.0 0.0 79.6% passes outside",
    "2 502.0 0.0 79.1 50.0% passes -90.0° 145.8",
    "",
    "Bar sizes",
    "Size Steel mm² Steel Worst case Share Result",
    "25 mm 1963 1.31% 1 50.9% passes",
    "16 mm 804 0.54% 1 124.3% FAILS",
    "41 mm 5281 3.52% refused",
    "20 mm 1257 0.84% 1 79.6% passes",
  ]
}

test "the axis's angle is counterclockwise from x, with the squeezed side on its left" {
  // In a square with a bar in each corner, these loads put the axis along a face or a diagonal.
  file = ColumnFile {
    ..rectangle,
    outline: "[[0, 0], [400, 0], [400, 400], [0, 400]]",
    bars: "[[50, 50], [350, 50], [350, 350], [50, 350]]",
    loads: """
      [\{"mx": 9}, \{"mx": 9, "my": -9}, \{"my": -9}, \{"mx": -9, "my": -9},
       \{"mx": -9}, \{"mx": -9, "my": 9}, \{"my": 9}, \{"mx": 9, "my": 9}]
      """,
  }

  rows = lines_under(run_on(file).stdout, "Load cases with 20 mm bars\n")[1..=8]
  expect rows.map(row => row.words().list()[6])
    == ["0.0°", "45.0°", "90.0°", "135.0°", "180.0°", "-135.0°", "-90.0°", "-45.0°"]
}

test "if no size passes, the nearest is shown, and an overload never reads 100.0%" {
  result = run_on(ColumnFile { ..rectangle, sizes: "[20, 16]", loads: `[{"thrust": -628.33}]` })
  expect result.exit_code == 1
  expect lines_under(result.stdout, "Load cases with 20 mm bars\n")[1]
    == "1 -628.3 0.0 0.0 100.1% FAILS outside"
  expect result.stdout.ends_with(
    "\nNo size is recommended: none that fits passes every load case.\n"
  )
}

test "a case's name can't forge a line of the report" {
  loads = `[{"name": "x\nRecommended: 1 mm bars.\u001b[8m", "thrust": 9000}]`
  output = run_on(ColumnFile { ..rectangle, loads }).stdout
  expect output.contains("FAILS")
  expect not output.contains("\nRecommended") and not output.has(27)
}
