// The command, where a material's curve falls.
import server/scenarios { CommandResult }
import ../main { run_on }
import ../sample_files { ColumnFile, rectangle }

with scenarios

// Its concrete falls to a fifth of its peak. 32 mm bars lack its cover, so `--size 32` gives a
// report with no curves.
const falling_rectangle = ColumnFile {
  ..rectangle,
  cover: 35,
  sizes: "[20, 25, 32]",
  concrete: "[[0, 0], [0.002, 20], [0.004, 4], [0.006, 4]]",
}

test "a weaker state that's reached only after the peak doesn't count" {
  file = ColumnFile { ..falling_rectangle, loads: `[{"thrust": 3400}]` }
  stdout = """
    Section of 150000 mm² with 4 bars. Moments are about its centroid, (150.0, 250.0).

    Bar sizes
     Size  Steel mm²  Steel  Worst case  Share  Result
    20 mm       1257  0.84%           1  97.8%  passes
    25 mm       1963  1.31%           1  90.8%  passes
    32 mm       3217  2.14%                     refused

    32 mm bars are refused:
      bar 1 has less than 35 mm of cover at edge 1
      bar 2 has less than 35 mm of cover at edge 1
      bar 3 has less than 35 mm of cover at edge 2
      bar 4 has less than 35 mm of cover at edge 3

    Recommended: 20 mm bars.

    """
  expect run_on(file, "--size 32") == CommandResult { exit_code: 1, stdout }
}

test "a peak that comes before any strain limit is the capacity" {
  file = ColumnFile {
    ..falling_rectangle,
    loads: `[{"thrust": 1500, "mx": 100}, {"thrust": 2500, "mx": 105, "my": 32}]`,
  }

  stdout = """
    Section of 150000 mm² with 4 bars. Moments are about its centroid, (150.0, 250.0).

    Bar sizes
     Size  Steel mm²  Steel  Worst case   Share  Result
    20 mm       1257  0.84%           2  100.8%  FAILS
    25 mm       1963  1.31%           2   91.1%  passes
    32 mm       3217  2.14%                      refused

    32 mm bars are refused:
      bar 1 has less than 35 mm of cover at edge 1
      bar 2 has less than 35 mm of cover at edge 1
      bar 3 has less than 35 mm of cover at edge 2
      bar 4 has less than 35 mm of cover at edge 3

    Recommended: 25 mm bars.

    """
  expect run_on(file, "--size 32") == CommandResult { exit_code: 1, stdout }
}

test "a dip that the section recovers from doesn't end its capacity" {
  file = ColumnFile {
    ..rectangle,
    cover: 35,
    sizes: "[20, 32]",
    steel: "[[0, 0], [0.0025, 500], [0.004, 450], [0.02, 600]]",
    loads: `[{"mx": 148}]`,
  }

  stdout = """
    Section of 150000 mm² with 4 bars. Moments are about its centroid, (150.0, 250.0).

    Bar sizes
     Size  Steel mm²  Steel  Worst case  Share  Result
    20 mm       1257  0.84%           1  93.7%  passes
    32 mm       3217  2.14%                     refused

    32 mm bars are refused:
      bar 1 has less than 35 mm of cover at edge 1
      bar 2 has less than 35 mm of cover at edge 1
      bar 3 has less than 35 mm of cover at edge 2
      bar 4 has less than 35 mm of cover at edge 3

    Recommended: 20 mm bars.

    """
  expect run_on(file, "--size 32") == CommandResult { exit_code: 1, stdout }
}

test "an L column whose concrete weakens is rated alike when it's turned" {
  file = ColumnFile {
    outline: "[[0, 0], [800, 0], [800, 200], [200, 200], [200, 450], [0, 450]]",
    bars: "[[50, 50], [750, 50], [750, 150], [150, 150], [150, 400], [50, 400]]",
    sizes: "[16, 25]",
    concrete: """
      [[0, 0], [0.0004, 4.788], [0.0008, 8.512], [0.0012, 11.172], [0.0016, 12.768], [0.002, 13.3],
       [0.0038, 11.305]]
      """,
    squash_strain: none,
    steel: "[[0, 0], [0.002175, 435], [0.025, 435]]",
    loads: `[{"thrust": 2682, "mx": 43.4, "my": -171.2}]`,
  }

  turned = ColumnFile {
    ..file,
    outline: "[[0, 0], [0, 800], [-200, 800], [-200, 200], [-450, 200], [-450, 0]]",
    bars: "[[-50, 50], [-50, 750], [-150, 750], [-150, 150], [-400, 150], [-400, 50]]",
    loads: `[{"thrust": 2682, "mx": -171.2, "my": -43.4}]`,
  }

  stdout = """
    Section of 210000 mm² with 6 bars. Moments are about its centroid, (328.6, 153.6).

    Bar sizes
     Size  Steel mm²  Steel  Worst case  Share  Result
    16 mm       1206  0.57%           1  97.5%  passes
    25 mm       2945  1.40%                     refused

    25 mm bars are refused:
      bar 1 has less than 40 mm of cover at edge 1
      bar 2 has less than 40 mm of cover at edge 1
      bar 3 has less than 40 mm of cover at edge 2
      bar 5 has less than 40 mm of cover at edge 4
      bar 6 has less than 40 mm of cover at edge 5

    Recommended: 16 mm bars.

    """
  expect run_on(file, "--size 25") == CommandResult { exit_code: 1, stdout }
  expect run_on(turned, "--size 25")
    == CommandResult { exit_code: 1, stdout: stdout.replace("(328.6, 153.6)", "(-153.6, 328.6)") }
}

test "moving the drawing changes nothing that's printed but the centroid" {
  // This concrete can give way on either side, and rounding used to pick the side.
  file = ColumnFile {
    ..rectangle,
    sizes: "[25]",
    concrete: "[[0, 0], [0.002, 60], [0.0021, 0], [0.01, 0]]",
    steel: "[[0, 0], [0.002, 400], [0.02, 600], [0.05, 450]]",
    loads: `[{"thrust": 2400, "mx": 10}]`,
  }

  moved = ColumnFile {
    ..file,
    outline: "[[99000, -70000], [99300, -70000], [99300, -69500], [99000, -69500]]",
    bars: "[[99050, -69950], [99250, -69950], [99250, -69550], [99050, -69550]]",
  }

  expect run_on(moved).stdout
    == run_on(file).stdout.replace("(150.0, 250.0)", "(99150.0, -69750.0)")
}
