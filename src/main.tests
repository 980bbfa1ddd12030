// These tests run the real main on a simulated machine.
import server/scenarios { CommandResult, run_command, start_command }
import ./member { Member }
import ./printed { figure_under, lines_under, mark, tables }
import ./sample_files { ColumnFile, rectangle }
import ./samples { example, slender_example }

with scenarios

// The machine has that text as column.json.
fn with_tool(source: Str, scene: fn()) {
  scenarios.run(main, autostart: false, files: [("column.json", source)], scene)
}

// `source` is both column.json and the standard input.
fn run_with(arguments: Str, source: Str = example) -> CommandResult {
  var result: CommandResult? = none
  with_tool(source, () => { result = run_command(arguments, input: source) })
  result else panic("the command ran")
}

fn run_on(file: ColumnFile, options: Str = "") -> CommandResult {
  run_with("- {options}", file.text())
}

test "cases are listed in their order, with shares that were worked out by hand" {
  loads = """
    [\{"name": "z", "thrust": 556.217, "mx": -146.65335}, \{"name": "a", "thrust": 3242.867},
     \{}, \{"name": "a", "thrust": -157.08}]
    """
  result = run_on(ColumnFile { ..rectangle, loads })
  expect result.exit_code == 0 and result.stderr == ""
  expect lines_under(result.stdout, "Load cases with 20 mm bars\n") == [
    "# Case Thrust kN Mx kNm My kNm Share Result Axis angle Depth mm",
    "1 z 556.2 -146.7 0.0 50.0% passes 180.0° 262.5",
    "2 a 3242.9 0.0 0.0 90.0% passes outside",
    "3 0.0 0.0 0.0 0.0% passes",
    "4 a -157.1 0.0 0.0 25.0% passes outside",
    "",
    "Bar sizes",
    "Size Steel mm² Steel Worst case Share Result",
    "20 mm 1257 0.84% 2 90.0% passes",
    "",
    "Recommended: 20 mm bars.",
  ]
}

test "each size has its own row, and the lightest that passes is the one shown" {
  // The second case is half of the balanced point about the weak axis. There the neutral axis is
  // 145.83 mm deep. The concrete gives 625 kN at 31.25 mm and 416.667 kN at 90.278 mm, and the bars
  // 276.460 kN and -314.159 kN.
  loads = `[{"thrust": -500}, {"thrust": 501.984, "my": 79.0825}]`
  result = run_on(ColumnFile { ..rectangle, sizes: "[25, 16, 41, 20]", loads })
  expect result.exit_code == 0
  expect lines_under(result.stdout, "Load cases with 20 mm bars\n")[1..=9] == [
    "1 -500.0 0.0 0.0 79.6% passes outside",
    "2 502.0 0.0 79.1 50.0% passes -90.0° 145.8",
    "",
    "Bar sizes",
    "Size Steel mm² Steel Worst case Share Result",
    "25 mm 1963 1.31% 1 50.9% passes",
    "16 mm 804 0.54% 1 124.3% FAILS",
    "41 mm 5281 3.52% refused",
    "20 mm 1257 0.84% 1 79.6% passes",
  ]
}

test "the axis's angle is counterclockwise from x, with the squeezed side on its left" {
  // In a square with a bar in each corner, these loads put the axis along a face or a diagonal.
  file = ColumnFile {
    ..rectangle,
    outline: "[[0, 0], [400, 0], [400, 400], [0, 400]]",
    bars: "[[50, 50], [350, 50], [350, 350], [50, 350]]",
    loads: """
      [\{"mx": 9}, \{"mx": 9, "my": -9}, \{"my": -9}, \{"mx": -9, "my": -9},
       \{"mx": -9}, \{"mx": -9, "my": 9}, \{"my": 9}, \{"mx": 9, "my": 9}]
      """,
  }

  rows = lines_under(run_on(file).stdout, "Load cases with 20 mm bars\n")[1..=8]
  expect rows.map(row => row.words().list()[6])
    == ["0.0°", "45.0°", "90.0°", "135.0°", "180.0°", "-135.0°", "-90.0°", "-45.0°"]
}

test "if no size passes, the nearest is shown, and an overload never reads 100.0%" {
  result = run_on(ColumnFile { ..rectangle, sizes: "[20, 16]", loads: `[{"thrust": -628.33}]` })
  expect result.exit_code == 1
  expect lines_under(result.stdout, "Load cases with 20 mm bars\n")[1]
    == "1 -628.3 0.0 0.0 100.1% FAILS outside"
  expect result.stdout.ends_with(
    "\nNo size is recommended: none that fits passes every load case.\n"
  )
}

test "bars that don't fit are refused by number, and nothing is rated" {
  bars = "[[50, 50], [250, 50], [250, 450], [50, 450], [150, 39], [260, 450], [400, 100]]"
  result = run_on(ColumnFile { ..rectangle, bars })
  expect result.exit_code == 1 and not result.stdout.contains("Load cases")
  expect lines_under(result.stdout, "20 mm bars are refused:\n") == [
    "bar 3 overlaps bar 6",
    "bar 5 has less than 30 mm of cover at edge 1",
    "bar 6 overlaps bar 3",
    "bar 7 is outside the section",
    "",
    "No size is recommended: none of them fits.",
  ]
}

test "--size shows another size, and the exit code is for that one" {
  light = run_with("column.json --size 16")
  expect light.exit_code == 1 and light.stdout.contains("Load cases with 16 mm bars")
  expect light.stdout.ends_with("Recommended: 25 mm bars.\n")
  expect run_with("column.json --size 32").exit_code == 0
  expect run_with("column.json --size 40").exit_code == 1
  expect run_with("column.json --size 22.5")
    == CommandResult { exit_code: 2, stderr: "colcap: --size: 22.5 mm isn't in bar_sizes\n" }
}

test "the curves start at capacities that were worked out by hand" {
  loads = `[{"thrust": 1}, {"thrust": 1112.434, "mx": 100, "my": 50}]`
  result = run_on(ColumnFile { ..rectangle, loads })
  for axis in ["Mx", "My"] {
    figure = figure_under(result.stdout, "20 mm bars: thrust N against {axis}\n")
    expect figure.plot.size == 23
    expect figure.plot[0].starts_with("N kN 3603.2 ") and figure.plot[22].starts_with("-628.3 ")
    expect figure.titles == "{axis} kNm N kN ".repeat(4).trim_end()
    expect figure.rows[0].starts_with("0.0 3603.2 ") and figure.rows[0].contains(" 0.0 -628.3 ")
  }

  figure = figure_under(result.stdout, "My against Mx at 1112.4 kN, with case 2 as X\n")
  expect figure.plot.size == 23 and figure.plot.count(line => line.has('X')) == 1
  expect figure.scale == "-293.3 Mx kNm 293.3"
  expect figure.rows[0].starts_with("293.3 0.0 ") and figure.rows[0].contains(" -293.3 0.0 ")
}

test "--thrust chooses the moment curve" {
  chosen = run_on(rectangle, "--thrust 1112.434")
  expect figure_under(chosen.stdout, "Mx at 1112.4 kN\n").rows[0].starts_with("293.3 0.0 ")
  beyond = run_on(rectangle, "--thrust -700")
  expect lines_under(beyond.stdout, "Mx at -700.0 kN\n")[0]
    == "There's a curve only between -628.3 and 3603.2 kN."
}

test "a curve that can't be balanced isn't drawn" {
  set_time_limit(120s)
  result = run_on(sample_files.rigid_rectangle("1e-9"))
  for heading in ["N against Mx\n", "N against My\n", "My against Mx at 1000.0 kN\n"] {
    expect lines_under(result.stdout, heading)[..2]
      == ["No balance was found for a part of this curve.", ""]
  }
}

test "moving the drawing changes nothing that's printed but the centroid" {
  // This concrete can give way on either side, and rounding used to pick the side.
  file = ColumnFile {
    ..rectangle,
    sizes: "[25]",
    concrete: "[[0, 0], [0.002, 60], [0.0021, 0], [0.01, 0]]",
    steel: "[[0, 0], [0.002, 400], [0.02, 600], [0.05, 450]]",
    loads: `[{"thrust": 2400, "mx": 10}]`,
  }

  moved = ColumnFile {
    ..file,
    outline: "[[99000, -70000], [99300, -70000], [99300, -69500], [99000, -69500]]",
    bars: "[[99050, -69950], [99250, -69950], [99250, -69550], [99050, -69550]]",
  }

  expect run_on(moved).stdout
    == run_on(file).stdout.replace("(150.0, 250.0)", "(99150.0, -69750.0)")
}

test "a case's name can't forge a line of the report" {
  loads = `[{"name": "x\nRecommended: 1 mm bars.\u001b[8m", "thrust": 9000}]`
  output = run_on(ColumnFile { ..rectangle, loads }).stdout
  expect output.contains("FAILS")
  expect not output.contains("\nRecommended") and not output.has(27)
}

test "bad input exits with 2" {
  expect run_with("x")
    == CommandResult { exit_code: 2, stderr: "colcap: \"x\": no such file or folder\n" }
  expect run_with("-", "\{}")
    == CommandResult { exit_code: 2, stderr: "colcap: \"outline\": is needed\n" }
  expect run_with("").exit_code == 2
  expect run_with("--help").stdout.contains("usage")
}

test "a reader that goes away ends the tool with 141" {
  with_tool(example, () => {
    process = start_command("column.json")
    process.close_output()
    expect process.wait_for_exit(1m) == 141
  })
}

test "an octagon's bars that are set out for exactly the cover fit" {
  file = ColumnFile {
    outline: """
      [[250.0, 103.553391], [103.553391, 250.0], [-103.553391, 250.0], [-250.0, 103.553391],
       [-250.0, -103.553391], [-103.553391, -250.0], [103.553391, -250.0], [250.0, -103.553391]]
      """,
    bars: """
      [[200.0, 82.842712], [82.842712, 200.0], [-82.842712, 200.0], [-200.0, 82.842712],
       [-200.0, -82.842712], [-82.842712, -200.0], [82.842712, -200.0], [200.0, -82.842712]]
      """,
    sizes: "[20, 25]",
    loads: `[{"thrust": 2000, "mx": 150}]`,
  }

  stdout = """
    Section of 207107 mm² with 8 bars. Moments are about its centroid, (0.0, 0.0).

    Bar sizes
     Size  Steel mm²  Steel  Worst case  Share  Result
    20 mm       2513  1.21%           1  58.9%  passes
    25 mm       3927  1.90%                     refused

    25 mm bars are refused:
      bar 1 has less than 40 mm of cover at edge 1
      bar 2 has less than 40 mm of cover at edge 1
      bar 3 has less than 40 mm of cover at edge 2
      bar 4 has less than 40 mm of cover at edge 3
      bar 5 has less than 40 mm of cover at edge 4
      bar 6 has less than 40 mm of cover at edge 5
      bar 7 has less than 40 mm of cover at edge 6
      bar 8 has less than 40 mm of cover at edge 7

    Recommended: 20 mm bars.

    """
  expect run_on(file, "--size 25") == CommandResult { exit_code: 1, stdout }
}

test "a bar may be 0.002 mm short of cover or overlap by that, and no more" {
  file = ColumnFile {
    outline: rectangle.outline,
    bars: "[[49.998, 50], [250, 49.997], [50, 450], [69.998, 450], [250, 450], [230.003, 450]]",
    sizes: "[20]",
    loads: `[{"thrust": 1000}]`,
  }

  stdout = """
    Section of 150000 mm² with 6 bars. Moments are about its centroid, (150.0, 250.0).

    Bar sizes
     Size  Steel mm²  Steel  Worst case  Share  Result
    20 mm       1885  1.26%                     refused

    20 mm bars are refused:
      bar 2 has less than 40 mm of cover at edge 1
      bar 5 overlaps bar 6
      bar 6 overlaps bar 5

    No size is recommended: none of them fits.

    """
  expect run_on(file) == CommandResult { exit_code: 1, stdout }
}

test "an L column whose concrete weakens is rated alike when it's turned" {
  file = ColumnFile {
    outline: "[[0, 0], [800, 0], [800, 200], [200, 200], [200, 450], [0, 450]]",
    bars: "[[50, 50], [750, 50], [750, 150], [150, 150], [150, 400], [50, 400]]",
    sizes: "[16, 25]",
    concrete: """
      [[0, 0], [0.0004, 4.788], [0.0008, 8.512], [0.0012, 11.172], [0.0016, 12.768], [0.002, 13.3],
       [0.0038, 11.305]]
      """,
    squash_strain: none,
    steel: "[[0, 0], [0.002175, 435], [0.025, 435]]",
    loads: `[{"thrust": 2682, "mx": 43.4, "my": -171.2}]`,
  }

  turned = ColumnFile {
    ..file,
    outline: "[[0, 0], [0, 800], [-200, 800], [-200, 200], [-450, 200], [-450, 0]]",
    bars: "[[-50, 50], [-50, 750], [-150, 750], [-150, 150], [-400, 150], [-400, 50]]",
    loads: `[{"thrust": 2682, "mx": -171.2, "my": -43.4}]`,
  }

  stdout = """
    Section of 210000 mm² with 6 bars. Moments are about its centroid, (328.6, 153.6).

    Bar sizes
     Size  Steel mm²  Steel  Worst case  Share  Result
    16 mm       1206  0.57%           1  97.5%  passes
    25 mm       2945  1.40%                     refused

    25 mm bars are refused:
      bar 1 has less than 40 mm of cover at edge 1
      bar 2 has less than 40 mm of cover at edge 1
      bar 3 has less than 40 mm of cover at edge 2
      bar 5 has less than 40 mm of cover at edge 4
      bar 6 has less than 40 mm of cover at edge 5

    Recommended: 16 mm bars.

    """
  expect run_on(file, "--size 25") == CommandResult { exit_code: 1, stdout }
  expect run_on(turned, "--size 25")
    == CommandResult { exit_code: 1, stdout: stdout.replace("(328.6, 153.6)", "(-153.6, 328.6)") }
}

// Its concrete falls to a fifth of its peak. 32 mm bars lack its cover, so `--size 32` gives a
// report with no curves.
const falling_rectangle = ColumnFile {
  ..rectangle,
  cover: 35,
  sizes: "[20, 25, 32]",
  concrete: "[[0, 0], [0.002, 20], [0.004, 4], [0.006, 4]]",
}

test "a weaker state that's reached only after the peak doesn't count" {
  file = ColumnFile { ..falling_rectangle, loads: `[{"thrust": 3400}]` }
  stdout = """
    Section of 150000 mm² with 4 bars. Moments are about its centroid, (150.0, 250.0).

    Bar sizes
     Size  Steel mm²  Steel  Worst case  Share  Result
    20 mm       1257  0.84%           1  97.8%  passes
    25 mm       1963  1.31%           1  90.8%  passes
    32 mm       3217  2.14%                     refused

    32 mm bars are refused:
      bar 1 has less than 35 mm of cover at edge 1
      bar 2 has less than 35 mm of cover at edge 1
      bar 3 has less than 35 mm of cover at edge 2
      bar 4 has less than 35 mm of cover at edge 3

    Recommended: 20 mm bars.

    """
  expect run_on(file, "--size 32") == CommandResult { exit_code: 1, stdout }
}

test "a peak that comes before any strain limit is the capacity" {
  file = ColumnFile {
    ..falling_rectangle,
    loads: `[{"thrust": 1500, "mx": 100}, {"thrust": 2500, "mx": 105, "my": 32}]`,
  }

  stdout = """
    Section of 150000 mm² with 4 bars. Moments are about its centroid, (150.0, 250.0).

    Bar sizes
     Size  Steel mm²  Steel  Worst case   Share  Result
    20 mm       1257  0.84%           2  100.8%  FAILS
    25 mm       1963  1.31%           2   91.1%  passes
    32 mm       3217  2.14%                      refused

    32 mm bars are refused:
      bar 1 has less than 35 mm of cover at edge 1
      bar 2 has less than 35 mm of cover at edge 1
      bar 3 has less than 35 mm of cover at edge 2
      bar 4 has less than 35 mm of cover at edge 3

    Recommended: 25 mm bars.

    """
  expect run_on(file, "--size 32") == CommandResult { exit_code: 1, stdout }
}

test "a dip that the section recovers from doesn't end its capacity" {
  file = ColumnFile {
    ..rectangle,
    cover: 35,
    sizes: "[20, 32]",
    steel: "[[0, 0], [0.0025, 500], [0.004, 450], [0.02, 600]]",
    loads: `[{"mx": 148}]`,
  }

  stdout = """
    Section of 150000 mm² with 4 bars. Moments are about its centroid, (150.0, 250.0).

    Bar sizes
     Size  Steel mm²  Steel  Worst case  Share  Result
    20 mm       1257  0.84%           1  93.7%  passes
    32 mm       3217  2.14%                     refused

    32 mm bars are refused:
      bar 1 has less than 35 mm of cover at edge 1
      bar 2 has less than 35 mm of cover at edge 1
      bar 3 has less than 35 mm of cover at edge 2
      bar 4 has less than 35 mm of cover at edge 3

    Recommended: 20 mm bars.

    """
  expect run_on(file, "--size 32") == CommandResult { exit_code: 1, stdout }
}

test "the whole report for a column whose curves never fall" {
  stdout = """
    Section of 240000 mm² with 8 bars. Moments are about its centroid, (200.0, 300.0).

    Capacity with 25 mm bars: thrust N against Mx
    N kN 6292.3                                ..*..
                                           ..*.  |  .*..
                                       ..*.      |      .*..
                                   ..*.          |          .*..
                                ..*              |              *..
                             ...                 |                 ...
                          ..*                    |                    *..
                        ..                       |                       ..
                      .*                         |                         *.
                   ...                           |                           ...
                  *                              |                              *
                  .                              |                              .
                 *                               |                               *
                  .                              |                              .
                   .                             |                             .
                    *                            |                            *
                     ...*                        |                        *...
                 --------...*--------------------+--------------------*...--------
                             ....*               |               *....
                                  ..*.           |           .*..
                                      ...*.      |      .*...
                                           ..*.  |  .*..
        -1708.2                                ..*..
                 -638.9                                               Mx kNm 638.9

      Mx kNm    N kN    Mx kNm     N kN    Mx kNm     N kN    Mx kNm    N kN
         0.0  6292.3     638.9   1764.3       0.0  -1708.2    -638.9  1764.3
        88.4  5986.0     573.3    760.2     -86.5  -1391.4    -609.0  2713.0
       167.7  5620.1     498.5    327.3    -162.7  -1084.9    -528.5  3523.2
       240.4  5283.2     426.2      0.0    -256.1   -707.1    -429.1  4281.6
       308.6  4967.4     324.1   -429.8    -324.1   -429.8    -308.6  4967.4
       429.1  4281.6     256.1   -707.1    -426.2      0.0    -240.4  5283.2
       528.5  3523.2     162.7  -1084.9    -498.5    327.3    -167.7  5620.1
       609.0  2713.0      86.5  -1391.4    -573.3    760.2     -88.4  5986.0

    Capacity with 25 mm bars: thrust N against My
    N kN 6292.3                                ..*..
                                          ..*..  |  ..*..
                                      ..*.       |       .*..
                                  ..*.           |           .*..
                               ..*               |               *..
                            ...                  |                  ...
                          .*                     |                     *.
                        ..                       |                       ..
                      *.                         |                         .*
                    ..                           |                           ..
                  *.                             |                             .*
                  .                              |                              .
                 .                               |                               .
                 *.                              |                              .*
                   .                             |                             .
                    .*                           |                           *.
                      ...*                       |                       *...
                 ---------..*--------------------+--------------------*..---------
                             ....*               |               *....
                                  ..*.           |           .*..
                                      ..*.       |       .*..
                                          ..*..  |  ..*..
        -1708.2                                ..*..
                 -398.9                                               My kNm 398.9

      My kNm    N kN    My kNm     N kN    My kNm     N kN    My kNm    N kN
         0.0  6292.3     398.9   1652.3       0.0  -1708.2    -398.9  1652.3
        58.7  5956.0     348.8    693.9     -57.9  -1398.1    -385.7  2577.1
       111.0  5577.9     303.5    298.9    -107.1  -1071.0    -340.2  3401.6
       158.8  5234.2     263.6      0.0    -164.8   -682.7    -280.0  4190.4
       203.5  4913.1     205.2   -408.2    -205.2   -408.2    -203.5  4913.1
       280.0  4190.4     164.8   -682.7    -263.6      0.0    -158.8  5234.2
       340.2  3401.6     107.1  -1071.0    -303.5    298.9    -111.0  5577.9
       385.7  2577.1      57.9  -1398.1    -348.8    693.9     -58.7  5956.0

    Capacity with 25 mm bars: My against Mx at 1800.0 kN, with case 3 as X
    My kNm 403.7                               ...*...
                                          ...*.   |   .*...
                                      ..*.        |        .*..
                                   *..            |            ..*
                                ...               |               ...
                             ..*                  |                  *..
                          *..                     |                     ..*
                        ..                        |                        ..
                      *.                          |                          .*
                    ..                            |                            ..
                   *                              |                              *
                  *-------------------------------+-------------------------------*
                   *                              |                              *
                    ..                            |                            ..
                      *.                          |                          .*
                        ..                        |                        ..
                          *..                     |                     ..*
                             ..*                  |                  *..
                                ...               |               ...
                                   *..            |         X  ..*
                                      ..*.        |        .*..
                                          ...*.   |   .*...
          -403.7                               ...*...
                  -640.5                                               Mx kNm 640.5

      Mx kNm  My kNm    Mx kNm  My kNm    Mx kNm  My kNm    Mx kNm  My kNm
       640.5     0.0       0.0   403.7    -640.5     0.0       0.0  -403.7
       620.3    49.3     -95.4   379.7    -620.3   -49.3      95.4  -379.7
       553.8   111.6    -195.6   334.7    -553.8  -111.6     195.6  -334.7
       474.6   171.7    -291.3   286.5    -474.6  -171.7     291.3  -286.5
       385.8   231.6    -385.8   231.6    -385.8  -231.6     385.8  -231.6
       291.3   286.5    -474.6   171.7    -291.3  -286.5     474.6  -171.7
       195.6   334.7    -553.8   111.6    -195.6  -334.7     553.8  -111.6
        95.4   379.7    -620.3    49.3     -95.4  -379.7     620.3   -49.3

    Load cases with 25 mm bars
    #  Case        Thrust kN  Mx kNm  My kNm  Share  Result  Axis angle  Depth mm
    1  gravity        4200.0    90.0    60.0  74.9%  passes     outside
    2  wind north     2400.0   520.0    80.0  93.1%  passes      -26.3°     425.7
    3  wind east      1800.0   210.0  -300.0  93.3%  passes       72.0°     298.1
    4  uplift         -450.0   120.0     0.0  53.7%  passes        0.0°      51.1

    Bar sizes
     Size  Steel mm²  Steel  Worst case   Share  Result
    16 mm       1608  0.67%           3  129.4%  FAILS
    20 mm       2513  1.05%           3  111.1%  FAILS
    25 mm       3927  1.64%           3   93.3%  passes
    32 mm       6434  2.68%           2   76.8%  passes
    40 mm      10053  4.19%                      refused

    40 mm bars are refused:
      bar 1 has less than 40 mm of cover at edge 1
      bar 2 has less than 40 mm of cover at edge 1
      bar 3 has less than 40 mm of cover at edge 1
      bar 4 has less than 40 mm of cover at edge 2
      bar 5 has less than 40 mm of cover at edge 2
      bar 6 has less than 40 mm of cover at edge 3
      bar 7 has less than 40 mm of cover at edge 3
      bar 8 has less than 40 mm of cover at edge 4

    Recommended: 25 mm bars.

    """
  expect run_with("column.json") == CommandResult { exit_code: 0, stdout }
}

test "concrete that falls to a fifth gets all three curves, which show its capacity" {
  file = ColumnFile { ..falling_rectangle, sizes: "[20]", loads: `[{"thrust": 3400}]` }
  result = run_on(file, "--size 20 --thrust 2500")
  expect figure_under(result.stdout, "N against Mx\n").rows[0].starts_with("0.0 3477.5 ")
  expect figure_under(result.stdout, "N against My\n").rows[0].starts_with("0.0 3477.5 ")
  figure = figure_under(result.stdout, "My against Mx at 2500.0 kN\n")
  expect figure.scale == "-121.7 Mx kNm 121.7" and figure.plot[0].starts_with("My kNm 66.1 ")
}

test "the example needs 32 mm bars as a 6 m column" {
  expected = """
    Load cases with 32 mm bars
    #  Case        Thrust kN  Mx kNm  My kNm  Check    Design Mx  Design My  Share  Result  Axis angle  Depth mm
    1  gravity        4200.0    90.0    60.0  min +My      106.2      107.7  68.9%  passes      -68.9°     583.3
    2  wind north     2400.0   520.0    80.0  middle       569.5       91.5  82.5%  passes      -27.4°     435.1
    3  wind east      1800.0   210.0  -300.0  middle       224.7     -331.2  81.4%  passes       73.2°     303.8
    4  uplift         -450.0   120.0     0.0  end          120.0        0.0  33.1%  passes        0.0°      57.1
    5  sway           2400.0   520.0    80.0  end          520.0       80.0  76.8%  passes      -26.5°     449.4

    Bar sizes
     Size  Steel mm²  Steel  Buckling kN  Worst case   Share  Result
    16 mm       1608  0.67%      11796.3           3  159.6%  FAILS
    20 mm       2513  1.05%      13167.9           3  129.7%  FAILS
    25 mm       3927  1.64%      15311.1           3  105.3%  FAILS
    32 mm       6434  2.68%      19111.6           2   82.5%  passes
    40 mm      10053  4.19%                                   refused

    40 mm bars are refused:
      bar 1 has less than 40 mm of cover at edge 1
      bar 2 has less than 40 mm of cover at edge 1
      bar 3 has less than 40 mm of cover at edge 1
      bar 4 has less than 40 mm of cover at edge 2
      bar 5 has less than 40 mm of cover at edge 2
      bar 6 has less than 40 mm of cover at edge 3
      bar 7 has less than 40 mm of cover at edge 3
      bar 8 has less than 40 mm of cover at edge 4

    Recommended: 32 mm bars.

    """
  result = run_with("-", slender_example)
  expect result.exit_code == 0 and result.stderr == ""
  expect tables(result.stdout) == expected
  expect mark(result.stdout, "My against Mx at 2400.0 kN, with case 2 as X\n") == (9, 68)
}

test "a column with no length still has its least eccentricity" {
  file = ColumnFile {
    sizes: "[25, 32]",
    member: samples.member(0.0, 0.0),
    loads: """
      [\{"name": "squash", "thrust": 6200},
       \{"name": "nearly central", "thrust": 5000, "mx": 150, "my": -10},
       \{"name": "at the least", "thrust": 5000, "mx": -100, "my": 100}, \{"name": "nothing"}]
      """,
  }

  expected = """
    Load cases with 25 mm bars
    #  Case            Thrust kN  Mx kNm  My kNm  Check    Design Mx  Design My   Share  Result  Axis angle  Depth mm
    1  squash             6200.0     0.0     0.0  min +My        0.0      124.0  111.2%  FAILS      outside
    2  nearly central     5000.0   150.0   -10.0  min +My      150.0      100.0   93.7%  passes      -59.2°     638.1
    3  at the least       5000.0  -100.0   100.0  end         -100.0      100.0   91.3%  passes     outside
    4  nothing               0.0     0.0     0.0  end            0.0        0.0    0.0%  passes

    Bar sizes
     Size  Steel mm²  Steel  Buckling kN  Worst case   Share  Result
    25 mm       3927  1.64%         none           1  111.2%  FAILS
    32 mm       6434  2.68%         none           1   96.1%  passes

    Recommended: 32 mm bars.

    """
  result = run_on(file, "--size 25")
  expect result.exit_code == 1 and result.stderr == ""
  expect tables(result.stdout) == expected
  expect mark(result.stdout, "My against Mx at 6200.0 kN, with case 1 as X\n") == (0, 46)
}

const ell = ColumnFile {
  outline: "[[0, 0], [600, 0], [600, 200], [200, 200], [200, 600], [0, 600]]",
  cover: 30,
  bars: "[[50, 50], [550, 50], [550, 150], [150, 150], [150, 550], [50, 550], [50, 150], [150, 50]]",
}

test "an L column bows both ways, and buckles with its lightest bars" {
  file = ColumnFile {
    ..ell,
    sizes: "[12, 16, 25, 32]",
    member: samples.member(9000.0, 9000.0),
    loads: """
      [\{"name": "light", "thrust": 900, "mx": 60}, \{"name": "heavy", "thrust": 2900},
       \{"name": "heavier", "thrust": 3000, "my": 15}]
      """,
  }

  expected = """
    Load cases with 16 mm bars
    #  Case     Thrust kN  Mx kNm  My kNm  Check    Design Mx  Design My   Share  Result  Axis angle  Depth mm
    1  light        900.0    60.0     0.0  min +My       77.8       30.8   34.5%  passes      -31.5°     435.2
    2  heavy       2900.0     0.0     0.0  min -Mx     -358.3     -269.7  167.8%  FAILS       139.3°     348.0
    3  heavier     3000.0     0.0    15.0  min +Mx      649.1      579.1  368.3%  FAILS       -44.3°     194.2

    Bar sizes
     Size  Steel mm²  Steel  Buckling kN  Worst case    Share  Result
    12 mm        905  0.45%       2726.9           3  buckles  FAILS
    16 mm       1608  0.80%       3195.1           3   368.3%  FAILS
    25 mm       3927  1.96%       4737.6           3    72.6%  passes
    32 mm       6434  3.22%       6405.4           3    57.4%  passes

    Recommended: 25 mm bars.

    """
  result = run_on(file, "--size 16")
  expect result.exit_code == 1 and result.stderr == ""
  expect tables(result.stdout) == expected
  expect mark(result.stdout, "My against Mx at 3000.0 kN, with case 3 as X\n") == (0, 78)
}

const uneven_bars = ColumnFile {
  outline: rectangle.outline,
  cover: 35,
  bars: "[[55, 55], [245, 55], [55, 445], [118, 445], [182, 445], [245, 445]]",
}

test "with uneven bars, the least moment counts on the weaker side" {
  file = ColumnFile {
    ..uneven_bars,
    sizes: "[20, 25]",
    member: Member { ..samples.member(4000.0, 0.0), eccentricities: (20.0, 0.0) },
    loads: """
      [\{"name": "toward the bars", "thrust": 3000, "mx": 20},
       \{"name": "away", "thrust": 2500, "mx": -140, "cmx": 0.9},
       \{"name": "reversing", "thrust": 2500, "mx": -140, "cmx": 0.3},
       \{"name": "pull", "thrust": -300, "mx": -40}]
      """,
  }

  expected = """
    Load cases with 20 mm bars
    #  Case             Thrust kN  Mx kNm  My kNm  Check    Design Mx  Design My  Share  Result  Axis angle  Depth mm
    1  toward the bars     3000.0    20.0     0.0  min -Mx      -70.3        0.0  96.4%  passes     outside
    2  away                2500.0  -140.0     0.0  middle      -143.6        0.0  93.8%  passes      180.0°     485.1
    3  reversing           2500.0  -140.0     0.0  end         -140.0        0.0  93.2%  passes      180.0°     487.9
    4  pull                -300.0   -40.0     0.0  end          -40.0        0.0  44.9%  passes      180.0°      31.5

    Bar sizes
     Size  Steel mm²  Steel  Buckling kN  Worst case  Share  Result
    20 mm       1885  1.26%      20408.5           1  96.4%  passes
    25 mm       2945  1.96%      25382.5           1  88.6%  passes

    Recommended: 20 mm bars.

    """
  result = run_on(file)
  expect result.exit_code == 0 and result.stderr == ""
  expect tables(result.stdout) == expected
  expect mark(result.stdout, "My against Mx at 3000.0 kN, with case 1 as X\n") == (11, 18)
}

test "bowing towards the stronger side doesn't lower a share" {
  file = ColumnFile {
    ..uneven_bars,
    sizes: "[25, 32, 50]",
    concrete: "[[0, 0], [0.0005, 8.75], [0.001, 15], [0.0015, 18.75], [0.002, 20], [0.0038, 17]]",
    squash_strain: none,
    member: Member { ..samples.member(3000.0, 0.0), eccentricities: (0.0, 0.0) },
    loads: `[{"name": "toward the bars", "thrust": 3900, "mx": 30}]`,
  }

  expected = """
    Bar sizes
     Size  Steel mm²  Steel  Buckling kN  Worst case  Share  Result
    25 mm       2945  1.96%      45124.5           1  99.2%  passes
    32 mm       4825  3.22%      60805.3           1  87.3%  passes
    50 mm      11781  7.85%                                  refused

    50 mm bars are refused:
      bar 1 has less than 35 mm of cover at edge 1
      bar 2 has less than 35 mm of cover at edge 1
      bar 3 has less than 35 mm of cover at edge 3
      bar 4 has less than 35 mm of cover at edge 3
      bar 5 has less than 35 mm of cover at edge 3
      bar 6 has less than 35 mm of cover at edge 2

    Recommended: 25 mm bars.

    """
  result = run_on(file, "--size 50")
  expect result.exit_code == 1 and result.stderr == ""
  expect tables(result.stdout) == expected
}

test "if every size buckles, the one that's nearest to standing is shown" {
  file = ColumnFile {
    ..ell,
    sizes: "[12, 20, 16]",
    member: Member { ..samples.member(12_000.0, 10_000.0), concrete_modulus: 5000.0 },
    loads: """
      [\{"name": "dead", "thrust": 2500, "mx": 40}, \{"name": "live", "thrust": 3200, "mx": 40},
       \{"name": "roof", "thrust": 400, "mx": 40, "my": -30}]
      """,
  }

  expected = """
    Load cases with 20 mm bars
    #  Case  Thrust kN  Mx kNm  My kNm  Check   Design Mx  Design My    Share  Result  Axis angle  Depth mm
    1  dead     2500.0    40.0     0.0                                buckles  FAILS
    2  live     3200.0    40.0     0.0                                buckles  FAILS
    3  roof      400.0    40.0   -30.0  middle       44.5      -31.2    14.8%  passes        9.5°     603.8

    Bar sizes
     Size  Steel mm²  Steel  Buckling kN  Worst case    Share  Result
    12 mm        905  0.45%       1546.8           2  buckles  FAILS
    20 mm       2513  1.26%       2238.0           2  buckles  FAILS
    16 mm       1608  0.80%       1849.4           2  buckles  FAILS

    No size is recommended: none that fits passes every load case.

    """
  result = run_on(file)
  expect result.exit_code == 1 and result.stderr == ""
  expect tables(result.stdout) == expected
  expect mark(result.stdout, "My against Mx at 3200.0 kN\n") is none
}

test "a factor without a member, or a length below 0, exits with 2" {
  loads = `[{"name": "a", "thrust": 2000, "mx": 50, "cmx": 0.6}]`
  expect run_on(ColumnFile { ..rectangle, loads })
    == CommandResult { exit_code: 2, stderr: "colcap: \"loads[0].cmx\": needs a member\n" }
  expect run_with("-", slender_example.replace("[6000, 4500]", "[4000, -1]")) == CommandResult {
    exit_code: 2,
    stderr: "colcap: \"member.lengths[1]\": must be from 0 to 100,000 mm\n",
  }
}

test "a size that passes without the least steel is too light, and is stepped up from" {
  file = ColumnFile {
    ..rectangle,
    sizes: "[25, 12, 41, 16, 20]",
    loads: `[{"thrust": -300}]`,
    least_steel: "0.84",
  }

  result = run_on(file)
  expect result.exit_code == 0 and result.stdout.contains("Load cases with 25 mm bars")
  expect lines_under(result.stdout, "Bar sizes\n")[1..=5] == [
    "25 mm 1963 1.31% 1 30.6% passes",
    "12 mm 452 0.30% 1 132.6% FAILS",
    "41 mm 5281 3.52% refused",
    "16 mm 804 0.54% 1 74.6% too light",
    "20 mm 1257 0.84% 1 47.7% too light",
  ]
  expect result.stdout.ends_with("\nRecommended: 25 mm bars, up from 16 mm for the least steel.\n")
}

test "if each size with enough steel is refused or fails, the lightest that passes is shown" {
  refused = ColumnFile { ..rectangle, sizes: "[41, 20, 16]", loads: `[{"thrust": -300}]` }

  // With all of the bars on one face, 16 mm bars carry this thrust and 25 mm bars don't.
  failing = ColumnFile {
    ..rectangle,
    bars: "[[150, 450], [250, 450], [50, 450]]",
    sizes: "[25, 16]",
    loads: `[{"thrust": 2990}]`,
  }

  file = ColumnFile { ..each(refused, failing), least_steel: "0.9" }
  result = run_on(file)
  expect result.exit_code == 1 and result.stdout.contains("Load cases with 16 mm bars")
  expect result.stdout.ends_with(
    "\nNo size is recommended: none with enough steel fits and passes every load case.\n"
  )
}

test "the example gets no size if only one that's refused has 2% of steel" {
  file = ColumnFile { sizes: "[25, 40]", least_steel: "2" }
  expected = """
    Load cases with 25 mm bars
    #  Case        Thrust kN  Mx kNm  My kNm  Share  Result  Axis angle  Depth mm
    1  gravity        4200.0    90.0    60.0  74.9%  passes     outside
    2  wind north     2400.0   520.0    80.0  93.1%  passes      -26.3°     425.7
    3  wind east      1800.0   210.0  -300.0  93.3%  passes       72.0°     298.1
    4  uplift         -450.0   120.0     0.0  53.7%  passes        0.0°      51.1

    Bar sizes
     Size  Steel mm²  Steel  Worst case  Share  Result
    25 mm       3927  1.64%           3  93.3%  too light
    40 mm      10053  4.19%                     refused

    40 mm bars are refused:
      bar 1 has less than 40 mm of cover at edge 1
      bar 2 has less than 40 mm of cover at edge 1
      bar 3 has less than 40 mm of cover at edge 1
      bar 4 has less than 40 mm of cover at edge 2
      bar 5 has less than 40 mm of cover at edge 2
      bar 6 has less than 40 mm of cover at edge 3
      bar 7 has less than 40 mm of cover at edge 3
      bar 8 has less than 40 mm of cover at edge 4

    No size is recommended: none with enough steel fits and passes every load case.

    """
  result = run_on(file)
  expect result.exit_code == 1 and tables(result.stdout) == expected
}

test "if no size passes or none fits, the least steel changes nothing" {
  file = ColumnFile {
    ..rectangle,
    sizes: each("[16, 20, 12]", "[41]"),
    loads: `[{"thrust": -900}]`,
  }

  expect run_on(ColumnFile { ..file, least_steel: each("0.6", "100") }) == run_on(file)
}

// The example's section under 2000 kN alone.
const lightly_loaded = ColumnFile {
  sizes: "[12, 16, 20, 25]",
  loads: `[{"name": "gravity", "thrust": 2000}]`,
}

test "a lightly loaded column steps up to 1% of steel" {
  file = ColumnFile { ..lightly_loaded, least_steel: "1" }
  expected = """
    Load cases with 20 mm bars
    #  Case     Thrust kN  Mx kNm  My kNm  Share  Result  Axis angle  Depth mm
    1  gravity     2000.0     0.0     0.0  34.8%  passes     outside

    Bar sizes
     Size  Steel mm²  Steel  Worst case  Share  Result
    12 mm        905  0.38%           1  38.9%  too light
    16 mm       1608  0.67%           1  37.0%  too light
    20 mm       2513  1.05%           1  34.8%  passes
    25 mm       3927  1.64%           1  31.8%  passes

    Recommended: 20 mm bars, up from 12 mm for the least steel.

    """
  result = run_on(file)
  expect result.exit_code == 0 and result.stderr == ""
  expect tables(result.stdout) == expected
}

test "--size can show a size that's too light, whose cases still pass" {
  file = ColumnFile { ..lightly_loaded, least_steel: "1" }
  expected = """
    Load cases with 16 mm bars
    #  Case     Thrust kN  Mx kNm  My kNm  Share  Result  Axis angle  Depth mm
    1  gravity     2000.0     0.0     0.0  37.0%  passes     outside

    Bar sizes
     Size  Steel mm²  Steel  Worst case  Share  Result
    12 mm        905  0.38%           1  38.9%  too light
    16 mm       1608  0.67%           1  37.0%  too light
    20 mm       2513  1.05%           1  34.8%  passes
    25 mm       3927  1.64%           1  31.8%  passes

    Recommended: 20 mm bars, up from 12 mm for the least steel.

    """
  result = run_on(file, "--size 16")
  expect result.exit_code == 1 and result.stderr == ""
  expect tables(result.stdout) == expected
}

test "the example already has 1% of steel, so its report stays as it is" {
  file = ColumnFile { least_steel: each("0", "1") }
  expect run_on(file) == run_with("column.json")
}

test "if no size has enough steel, the lightest that passes is shown" {
  file = ColumnFile { ..lightly_loaded, sizes: "[16, 12]", least_steel: "1" }
  expected = """
    Load cases with 12 mm bars
    #  Case     Thrust kN  Mx kNm  My kNm  Share  Result  Axis angle  Depth mm
    1  gravity     2000.0     0.0     0.0  38.9%  passes     outside

    Bar sizes
     Size  Steel mm²  Steel  Worst case  Share  Result
    16 mm       1608  0.67%           1  37.0%  too light
    12 mm        905  0.38%           1  38.9%  too light

    No size is recommended: none has enough steel.

    """
  result = run_on(file)
  expect result.exit_code == 1 and result.stderr == ""
  expect tables(result.stdout) == expected
}

test "a member steps up too, past a size whose steel only rounds to the least" {
  file = ColumnFile {
    sizes: "[32, 25, 16, 20]",
    member: samples.member(6000.0, 4500.0),
    least_steel: "1.05",
    loads: """
      [\{"name": "gravity", "thrust": 3000, "mx": 90, "my": 60},
       \{"name": "wind", "thrust": 1500, "mx": 260, "my": -40, "cmx": 0.6}]
      """,
  }

  expected = """
    Load cases with 25 mm bars
    #  Case     Thrust kN  Mx kNm  My kNm  Check   Design Mx  Design My  Share  Result  Axis angle  Depth mm
    1  gravity     3000.0    90.0    60.0  middle      104.6       74.6  58.4%  passes      -60.7°     600.0
    2  wind        1500.0   260.0   -40.0  end         260.0      -40.0  49.2%  passes       26.2°     466.2

    Bar sizes
     Size  Steel mm²  Steel  Buckling kN  Worst case  Share  Result
    32 mm       6434  2.68%      19111.6           1  49.9%  passes
    25 mm       3927  1.64%      15311.1           1  58.4%  passes
    16 mm       1608  0.67%      11796.3           1  69.8%  too light
    20 mm       2513  1.05%      13167.9           1  64.8%  too light

    Recommended: 25 mm bars, up from 16 mm for the least steel.

    """
  result = run_on(file)
  expect result.exit_code == 0 and result.stderr == ""
  expect tables(result.stdout) == expected
}

test "an L column's least steel is a part of its own area" {
  file = ColumnFile {
    outline: "[[0, 0], [700, 0], [700, 250], [250, 250], [250, 500], [0, 500]]",
    bars: "[[60, 60], [640, 60], [640, 190], [190, 190], [190, 440], [60, 440]]",
    sizes: "[25, 10, 32, 20, 16]",
    least_steel: "0.8",
    loads: """
      [\{"name": "roof", "thrust": 900, "mx": 40, "my": -30},
       \{"name": "wind", "thrust": 300, "mx": -90, "my": 60}]
      """,
  }

  expected = """
    Load cases with 25 mm bars
    #  Case  Thrust kN  Mx kNm  My kNm  Share  Result  Axis angle  Depth mm
    1  roof      900.0    40.0   -30.0  19.9%  passes     outside
    2  wind      300.0   -90.0    60.0  26.0%  passes     -176.0°     161.1

    Bar sizes
     Size  Steel mm²  Steel  Worst case  Share  Result
    25 mm       2945  1.24%           2  26.0%  passes
    10 mm        471  0.20%           2  93.6%  too light
    32 mm       4825  2.03%           2  19.0%  passes
    20 mm       1885  0.79%           2  34.2%  too light
    16 mm       1206  0.51%           2  46.1%  too light

    Recommended: 25 mm bars, up from 10 mm for the least steel.

    """
  result = run_on(file)
  expect result.exit_code == 0 and result.stderr == ""
  expect tables(result.stdout) == expected
}

test "a least steel above 100% exits with 2" {
  expect run_on(ColumnFile { ..lightly_loaded, least_steel: "100.5" })
    == CommandResult { exit_code: 2, stderr: "colcap: \"least_steel\": must be from 0 to 100\n" }
}

test "a plain rectangle gets its moment curve at zero thrust, with its bars in either order" {
  file = ColumnFile {
    outline: "[[0, 0], [300, 0], [300, 750], [0, 750]]",
    bars: "[[60, 60], [60, 690], [150, 60], [150, 690], [240, 60], [240, 690]]",
    sizes: "[25]",
    loads: `[{"name": "bending", "mx": 300}]`,
  }

  result = run_on(file)
  expect figure_under(result.stdout, "My against Mx at 0.0 kN, with case 1 as X\n").rows[0]
    == "413.9 0.0 0.0 141.3 -413.9 0.0 0.0 -141.3"
  expect result.exit_code == 0 and result.stdout.contains("72.5%  passes        0.0°      81.2")
  reversed = "[[240, 690], [240, 60], [150, 690], [150, 60], [60, 690], [60, 60]]"
  expect result == run_on(ColumnFile { ..file, bars: reversed })
}

test "a wall, an L and a section with bars on one side get three curves that aren't rough" {
  (file, sizes, exit_code, row) = each(
    (sample_files.glass_fiber_wall, "[10, 50]", 1, "10 mm 1100 0.12% 1 113.4% FAILS"),
    (sample_files.bars_on_one_side, "[12, 40]", 0, "12 mm 339 0.14% 1 94.9% passes"),
    (sample_files.hot_rolled_ell, "[25, 50]", 0, "25 mm 2945 0.71% 1 51.8% passes"),
  )
  result = run_on(ColumnFile { ..file, sizes })
  expect result.exit_code == exit_code and lines_under(result.stdout, "Bar sizes\n")[1] == row
  expect result.stdout.count("\nN kN ") == 2 and result.stdout.count("\nMy kNm ") == 1
  expect not result.stdout.contains("rough")
}

test "a moment curve whose share jumps is drawn, and says under its title that it's rough" {
  set_time_limit(120s)
  result = run_on(sample_files.hot_rolled_ell, "--thrust -1075")
  lines = lines_under(result.stdout, "My against Mx at -1075.0 kN\n")
  expect lines[0] == "Part of this curve is rough, so go by the shares."
  expect lines[1].starts_with("My kNm ") and result.stdout.count("rough") == 1
  expect result.exit_code == 0
}
