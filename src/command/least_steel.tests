// The command, with a least steel.
import server/scenarios { CommandResult }
import ../main { run_on, run_with }
import ../printed { lines_under, tables }
import ../sample_files { ColumnFile, rectangle }
import ../samples

with scenarios

// The example's section under 2000 kN alone.
const lightly_loaded = ColumnFile {
  sizes: "[12, 16, 20, 25]",
  loads: `[{"name": "gravity", "thrust": 2000}]`,
}

test "a lightly loaded column steps up to 1% of steel" {
  file = ColumnFile { ..lightly_loaded, least_steel: "1" }
  expected = """
    Load cases with 20 mm bars
    #  Case     Thrust kN  Mx kNm  My kNm  Share  Result  Axis angle  Depth mm
    1  gravity     2000.0     0.0     0.0  34.8%  passes     outside

    Bar sizes
     Size  Steel mm²  Steel  Worst case  Share  Result
    12 mm        905  0.38%           1  38.9%  too light
    16 mm       1608  0.67%           1  37.0%  too light
    20 mm       2513  1.05%           1  34.8%  passes
    25 mm       3927  1.64%           1  31.8%  passes

    Recommended: 20 mm bars, up from 12 mm for the least steel.

    """
  result = run_on(file)
  expect result.exit_code == 0 and result.stderr == ""
  expect tables(result.stdout) == expected
}

test "--size can show a size that's too light, whose cases still pass" {
  file = ColumnFile { ..lightly_loaded, least_steel: "1" }
  expected = """
    Load cases with 16 mm bars
    #  Case     Thrust kN  Mx kNm  My kNm  Share  Result  Axis angle  Depth mm
    1  gravity     2000.0     0.0     0.0  37.0%  passes     outside

    Bar sizes
     Size  Steel mm²  Steel  Worst case  Share  Result
    12 mm        905  0.38%           1  38.9%  too light
    16 mm       1608  0.67%           1  37.0%  too light
    20 mm       2513  1.05%           1  34.8%  passes
    25 mm       3927  1.64%           1  31.8%  passes

    Recommended: 20 mm bars, up from 12 mm for the least steel.

    """
  result = run_on(file, "--size 16")
  expect result.exit_code == 1 and result.stderr == ""
  expect tables(result.stdout) == expected
}

test "if no size has enough steel, the lightest that passes is shown" {
  file = ColumnFile { ..lightly_loaded, sizes: "[16, 12]", least_steel: "1" }
  expected = """
    Load cases with 12 mm bars
    #  Case     Thrust kN  Mx kNm  My kNm  Share  Result  Axis angle  Depth mm
    1  gravity     2000.0     0.0     0.0  38.9%  passes     outside

    Bar sizes
     Size  Steel mm²  Steel  Worst case  Share  Result
    16 mm       1608  0.67%           1  37.0%  too light
    12 mm        905  0.38%           1  38.9%  too light

    No size is recommended: none has enough steel.

    """
  result = run_on(file)
  expect result.exit_code == 1 and result.stderr == ""
  expect tables(result.stdout) == expected
}

test "a size that passes without the least steel is too light, and is stepped up from" {
  file = ColumnFile {
    ..rectangle,
    sizes: "[25, 12, 41, 16, 20]",
    loads: `[{"thrust": -300}]`,
    least_steel: "0.84",
  }

  result = run_on(file)
  expect result.exit_code == 0 and result.stdout.contains("Load cases with 25 mm bars")
  expect lines_under(result.stdout, "Bar sizes\n")[1..=5] == [
    "25 mm 1963 1.31% 1 30.6% passes",
    "12 mm 452 0.30% 1 132.6% FAILS",
    "41 mm 5281 3.52% refused",
    "16 mm 804 0.54% 1 74.6% too light",
    "20 mm 1257 0.84% 1 47.7% too light",
  ]
  expect result.stdout.ends_with("\nRecommended: 25 mm bars, up from 16 mm for the least steel.\n")
}

test "if each size with enough steel is refused or fails, the lightest that passes is shown" {
  refused = ColumnFile { ..rectangle, sizes: "[41, 20, 16]", loads: `[{"thrust": -300}]` }

  // With all of the bars on one face, 16 mm bars carry this thrust and 25 mm bars don't.
  failing = ColumnFile {
    ..rectangle,
    bars: "[[150, 450], [250, 450], [50, 450]]",
    sizes: "[25, 16]",
    loads: `[{"thrust": 2990}]`,
  }

  file = ColumnFile { ..each(refused, failing), least_steel: "0.9" }
  result = run_on(file)
  expect result.exit_code == 1 and result.stdout.contains("Load cases with 16 mm bars")
  expect result.stdout.ends_with(
    "\nNo size is recommended: none with enough steel fits and passes every load case.\n"
  )
}

test "the example gets no size if only one that's refused has 2% of steel" {
  file = ColumnFile { sizes: "[25, 40]", least_steel: "2" }
  expected = """
    Load cases with 25 mm bars
    #  Case        Thrust kN  Mx kNm  My kNm  Share  Result  Axis angle  Depth mm
    1  gravity        4200.0    90.0    60.0  74.9%  passes     outside
    2  wind north     2400.0   520.0    80.0  93.1%  passes      -26.3°     425.7
    3  wind east      1800.0   210.0  -300.0  93.3%  passes       72.0°     298.1
    4  uplift         -450.0   120.0     0.0  53.7%  passes        0.0°      51.1

    Bar sizes
     Size  Steel mm²  Steel  Worst case  Share  Result
    25 mm       3927  1.64%           3  93.3%  too light
    40 mm      10053  4.19%                     refused

    40 mm bars are refused:
      bar 1 has less than 40 mm of cover at edge 1
      bar 2 has less than 40 mm of cover at edge 1
      bar 3 has less than 40 mm of cover at edge 1
      bar 4 has less than 40 mm of cover at edge 2
      bar 5 has less than 40 mm of cover at edge 2
      bar 6 has less than 40 mm of cover at edge 3
      bar 7 has less than 40 mm of cover at edge 3
      bar 8 has less than 40 mm of cover at edge 4

    No size is recommended: none with enough steel fits and passes every load case.

    """
  result = run_on(file)
  expect result.exit_code == 1 and tables(result.stdout) == expected
}

test "a member steps up too, past a size whose steel only rounds to the least" {
  file = ColumnFile {
    sizes: "[32, 25, 16, 20]",
    member: samples.member(6000.0, 4500.0),
    least_steel: "1.05",
    loads: """
      [\{"name": "gravity", "thrust": 3000, "mx": 90, "my": 60},
       \{"name": "wind", "thrust": 1500, "mx": 260, "my": -40, "cmx": 0.6}]
      """,
  }

  expected = """
    Load cases with 25 mm bars
    #  Case     Thrust kN  Mx kNm  My kNm  Check   Design Mx  Design My  Share  Result  Axis angle  Depth mm
    1  gravity     3000.0    90.0    60.0  middle      104.6       74.6  58.4%  passes      -60.7°     600.0
    2  wind        1500.0   260.0   -40.0  end         260.0      -40.0  49.2%  passes       26.2°     466.2

    Bar sizes
     Size  Steel mm²  Steel  Buckling kN  Worst case  Share  Result
    32 mm       6434  2.68%      19111.6           1  49.9%  passes
    25 mm       3927  1.64%      15311.1           1  58.4%  passes
    16 mm       1608  0.67%      11796.3           1  69.8%  too light
    20 mm       2513  1.05%      13167.9           1  64.8%  too light

    Recommended: 25 mm bars, up from 16 mm for the least steel.

    """
  result = run_on(file)
  expect result.exit_code == 0 and result.stderr == ""
  expect tables(result.stdout) == expected
}

test "an L column's least steel is a part of its own area" {
  file = ColumnFile {
    outline: "[[0, 0], [700, 0], [700, 250], [250, 250], [250, 500], [0, 500]]",
    bars: "[[60, 60], [640, 60], [640, 190], [190, 190], [190, 440], [60, 440]]",
    sizes: "[25, 10, 32, 20, 16]",
    least_steel: "0.8",
    loads: """
      [\{"name": "roof", "thrust": 900, "mx": 40, "my": -30},
       \{"name": "wind", "thrust": 300, "mx": -90, "my": 60}]
      """,
  }

  expected = """
    Load cases with 25 mm bars
    #  Case  Thrust kN  Mx kNm  My kNm  Share  Result  Axis angle  Depth mm
    1  roof      900.0    40.0   -30.0  19.9%  passes     outside
    2  wind      300.0   -90.0    60.0  26.0%  passes     -176.0°     161.1

    Bar sizes
     Size  Steel mm²  Steel  Worst case  Share  Result
    25 mm       2945  1.24%           2  26.0%  passes
    10 mm        471  0.20%           2  93.6%  too light
    32 mm       4825  2.03%           2  19.0%  passes
    20 mm       1885  0.79%           2  34.2%  too light
    16 mm       1206  0.51%           2  46.1%  too light

    Recommended: 25 mm bars, up from 10 mm for the least steel.

    """
  result = run_on(file)
  expect result.exit_code == 0 and result.stderr == ""
  expect tables(result.stdout) == expected
}

test "if no size passes or none fits, the least steel changes nothing" {
  file = ColumnFile {
    ..rectangle,
    sizes: each("[16, 20, 12]", "[41]"),
    loads: `[{"thrust": -900}]`,
  }

  expect run_on(ColumnFile { ..file, least_steel: each("0.6", "100") }) == run_on(file)
}

test "the example already has 1% of steel, so its report stays as it is" {
  file = ColumnFile { least_steel: each("0", "1") }
  expect run_on(file) == run_with("column.json")
}

test "a least steel above 100% exits with 2" {
  expect run_on(ColumnFile { ..lightly_loaded, least_steel: "100.5" })
    == CommandResult { exit_code: 2, stderr: "colcap: \"least_steel\": must be from 0 to 100\n" }
}
