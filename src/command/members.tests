// The command, on a whole column that bows and buckles.
import server/scenarios { CommandResult }
import ../main { run_on, run_with }
import ../member { Member }
import ../printed { mark, tables }
import ../sample_files { ColumnFile, rectangle }
import ../samples { slender_example }

with scenarios

test "the example needs 32 mm bars as a 6 m column" {
  expected = """
    Load cases with 32 mm bars
    #  Case        Thrust kN  Mx kNm  My kNm  Check    Design Mx  Design My  Share  Result  Axis angle  Depth mm
    1  gravity        4200.0    90.0    60.0  min +My      106.2      107.7  68.9%  passes      -68.9°     583.3
    2  wind north     2400.0   520.0    80.0  middle       569.5       91.5  82.5%  passes      -27.4°     435.1
    3  wind east      1800.0   210.0  -300.0  middle       224.7     -331.2  81.4%  passes       73.2°     303.8
    4  uplift         -450.0   120.0     0.0  end          120.0        0.0  33.1%  passes        0.0°      57.1
    5  sway           2400.0   520.0    80.0  end          520.0       80.0  76.8%  passes      -26.5°     449.4

    Bar sizes
     Size  Steel mm²  Steel  Buckling kN  Worst case   Share  Result
    16 mm       1608  0.67%      11796.3           3  159.6%  FAILS
    20 mm       2513  1.05%      13167.9           3  129.7%  FAILS
    25 mm       3927  1.64%      15311.1           3  105.3%  FAILS
    32 mm       6434  2.68%      19111.6           2   82.5%  passes
    40 mm      10053  4.19%                                   refused

    40 mm bars are refused:
      bar 1 has less than 40 mm of cover at edge 1
      bar 2 has less than 40 mm of cover at edge 1
      bar 3 has less than 40 mm of cover at edge 1
      bar 4 has less than 40 mm of cover at edge 2
      bar 5 has less than 40 mm of cover at edge 2
      bar 6 has less than 40 mm of cover at edge 3
      bar 7 has less than 40 mm of cover at edge 3
      bar 8 has less than 40 mm of cover at edge 4

    Recommended: 32 mm bars.

    """
  result = run_with("-", slender_example)
  expect result.exit_code == 0 and result.stderr == ""
  expect tables(result.stdout) == expected
  expect mark(result.stdout, "My against Mx at 2400.0 kN, with case 2 as X\n") == (9, 68)
}

test "a column with no length still has its least eccentricity" {
  file = ColumnFile {
    sizes: "[25, 32]",
    member: samples.member(0.0, 0.0),
    loads: """
      [\{"name": "squash", "thrust": 6200},
       \{"name": "nearly central", "thrust": 5000, "mx": 150, "my": -10},
       \{"name": "at the least", "thrust": 5000, "mx": -100, "my": 100}, \{"name": "nothing"}]
      """,
  }

  expected = """
    Load cases with 25 mm bars
    #  Case            Thrust kN  Mx kNm  My kNm  Check    Design Mx  Design My   Share  Result  Axis angle  Depth mm
    1  squash             6200.0     0.0     0.0  min +My        0.0      124.0  111.2%  FAILS      outside
    2  nearly central     5000.0   150.0   -10.0  min +My      150.0      100.0   93.7%  passes      -59.2°     638.1
    3  at the least       5000.0  -100.0   100.0  end         -100.0      100.0   91.3%  passes     outside
    4  nothing               0.0     0.0     0.0  end            0.0        0.0    0.0%  passes

    Bar sizes
     Size  Steel mm²  Steel  Buckling kN  Worst case   Share  Result
    25 mm       3927  1.64%         none           1  111.2%  FAILS
    32 mm       6434  2.68%         none           1   96.1%  passes

    Recommended: 32 mm bars.

    """
  result = run_on(file, "--size 25")
  expect result.exit_code == 1 and result.stderr == ""
  expect tables(result.stdout) == expected
  expect mark(result.stdout, "My against Mx at 6200.0 kN, with case 1 as X\n") == (0, 46)
}

const ell = ColumnFile {
  outline: "[[0, 0], [600, 0], [600, 200], [200, 200], [200, 600], [0, 600]]",
  cover: 30,
  bars: "[[50, 50], [550, 50], [550, 150], [150, 150], [150, 550], [50, 550], [50, 150], [150, 50]]",
}

test "an L column bows both ways, and buckles with its lightest bars" {
  file = ColumnFile {
    ..ell,
    sizes: "[12, 16, 25, 32]",
    member: samples.member(9000.0, 9000.0),
    loads: """
      [\{"name": "light", "thrust": 900, "mx": 60}, \{"name": "heavy", "thrust": 2900},
       \{"name": "heavier", "thrust": 3000, "my": 15}]
      """,
  }

  expected = """
    Load cases with 16 mm bars
    #  Case     Thrust kN  Mx kNm  My kNm  Check    Design Mx  Design My   Share  Result  Axis angle  Depth mm
    1  light        900.0    60.0     0.0  min +My       77.8       30.8   34.5%  passes      -31.5°     435.2
    2  heavy       2900.0     0.0     0.0  min -Mx     -358.3     -269.7  167.8%  FAILS       139.3°     348.0
    3  heavier     3000.0     0.0    15.0  min +Mx      649.1      579.1  368.3%  FAILS       -44.3°     194.2

    Bar sizes
     Size  Steel mm²  Steel  Buckling kN  Worst case    Share  Result
    12 mm        905  0.45%       2726.9           3  buckles  FAILS
    16 mm       1608  0.80%       3195.1           3   368.3%  FAILS
    25 mm       3927  1.96%       4737.6           3    72.6%  passes
    32 mm       6434  3.22%       6405.4           3    57.4%  passes

    Recommended: 25 mm bars.

    """
  result = run_on(file, "--size 16")
  expect result.exit_code == 1 and result.stderr == ""
  expect tables(result.stdout) == expected
  expect mark(result.stdout, "My against Mx at 3000.0 kN, with case 3 as X\n") == (0, 78)
}

test "if every size buckles, the one that's nearest to standing is shown" {
  file = ColumnFile {
    ..ell,
    sizes: "[12, 20, 16]",
    member: Member { ..samples.member(12_000.0, 10_000.0), concrete_modulus: 5000.0 },
    loads: """
      [\{"name": "dead", "thrust": 2500, "mx": 40}, \{"name": "live", "thrust": 3200, "mx": 40},
       \{"name": "roof", "thrust": 400, "mx": 40, "my": -30}]
      """,
  }

  expected = """
    Load cases with 20 mm bars
    #  Case  Thrust kN  Mx kNm  My kNm  Check   Design Mx  Design My    Share  Result  Axis angle  Depth mm
    1  dead     2500.0    40.0     0.0                                buckles  FAILS
    2  live     3200.0    40.0     0.0                                buckles  FAILS
    3  roof      400.0    40.0   -30.0  middle       44.5      -31.2    14.8%  passes        9.5°     603.8

    Bar sizes
     Size  Steel mm²  Steel  Buckling kN  Worst case    Share  Result
    12 mm        905  0.45%       1546.8           2  buckles  FAILS
    20 mm       2513  1.26%       2238.0           2  buckles  FAILS
    16 mm       1608  0.80%       1849.4           2  buckles  FAILS

    No size is recommended: none that fits passes every load case.

    """
  result = run_on(file)
  expect result.exit_code == 1 and result.stderr == ""
  expect tables(result.stdout) == expected
  expect mark(result.stdout, "My against Mx at 3200.0 kN\n") is none
}

const uneven_bars = ColumnFile {
  outline: rectangle.outline,
  cover: 35,
  bars: "[[55, 55], [245, 55], [55, 445], [118, 445], [182, 445], [245, 445]]",
}

test "with uneven bars, the least moment counts on the weaker side" {
  file = ColumnFile {
    ..uneven_bars,
    sizes: "[20, 25]",
    member: Member { ..samples.member(4000.0, 0.0), eccentricities: (20.0, 0.0) },
    loads: """
      [\{"name": "toward the bars", "thrust": 3000, "mx": 20},
       \{"name": "away", "thrust": 2500, "mx": -140, "cmx": 0.9},
       \{"name": "reversing", "thrust": 2500, "mx": -140, "cmx": 0.3},
       \{"name": "pull", "thrust": -300, "mx": -40}]
      """,
  }

  expected = """
    Load cases with 20 mm bars
    #  Case             Thrust kN  Mx kNm  My kNm  Check    Design Mx  Design My  Share  Result  Axis angle  Depth mm
    1  toward the bars     3000.0    20.0     0.0  min -Mx      -70.3        0.0  96.4%  passes     outside
    2  away                2500.0  -140.0     0.0  middle      -143.6        0.0  93.8%  passes      180.0°     485.1
    3  reversing           2500.0  -140.0     0.0  end         -140.0        0.0  93.2%  passes      180.0°     487.9
    4  pull                -300.0   -40.0     0.0  end          -40.0        0.0  44.9%  passes      180.0°      31.5

    Bar sizes
     Size  Steel mm²  Steel  Buckling kN  Worst case  Share  Result
    20 mm       1885  1.26%      20408.5           1  96.4%  passes
    25 mm       2945  1.96%      25382.5           1  88.6%  passes

    Recommended: 20 mm bars.

    """
  result = run_on(file)
  expect result.exit_code == 0 and result.stderr == ""
  expect tables(result.stdout) == expected
  expect mark(result.stdout, "My against Mx at 3000.0 kN, with case 1 as X\n") == (11, 18)
}

test "bowing towards the stronger side doesn't lower a share" {
  file = ColumnFile {
    ..uneven_bars,
    sizes: "[25, 32, 50]",
    concrete: "[[0, 0], [0.0005, 8.75], [0.001, 15], [0.0015, 18.75], [0.002, 20], [0.0038, 17]]",
    squash_strain: none,
    member: Member { ..samples.member(3000.0, 0.0), eccentricities: (0.0, 0.0) },
    loads: `[{"name": "toward the bars", "thrust": 3900, "mx": 30}]`,
  }

  expected = """
    Bar sizes
     Size  Steel mm²  Steel  Buckling kN  Worst case  Share  Result
    25 mm       2945  1.96%      45124.5           1  99.2%  passes
    32 mm       4825  3.22%      60805.3           1  87.3%  passes
    50 mm      11781  7.85%                                  refused

    50 mm bars are refused:
      bar 1 has less than 35 mm of cover at edge 1
      bar 2 has less than 35 mm of cover at edge 1
      bar 3 has less than 35 mm of cover at edge 3
      bar 4 has less than 35 mm of cover at edge 3
      bar 5 has less than 35 mm of cover at edge 3
      bar 6 has less than 35 mm of cover at edge 2

    Recommended: 25 mm bars.

    """
  result = run_on(file, "--size 50")
  expect result.exit_code == 1 and result.stderr == ""
  expect tables(result.stdout) == expected
}

test "a factor without a member, or a length below 0, exits with 2" {
  loads = `[{"name": "a", "thrust": 2000, "mx": 50, "cmx": 0.6}]`
  expect run_on(ColumnFile { ..rectangle, loads })
    == CommandResult { exit_code: 2, stderr: "colcap: \"loads[0].cmx\": needs a member\n" }
  expect run_with("-", slender_example.replace("[6000, 4500]", "[4000, -1]")) == CommandResult {
    exit_code: 2,
    stderr: "colcap: \"member.lengths[1]\": must be from 0 to 100,000 mm\n",
  }
}
