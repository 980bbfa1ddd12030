// The command's refusals of bars that don't fit.
import server/scenarios { CommandResult }
import ../main { run_on }
import ../printed { lines_under }
import ../sample_files { ColumnFile, rectangle }

with scenarios

test "bars that don't fit are refused by number, and nothing is rated" {
  bars = "[[50, 50], [250, 50], [250, 450], [50, 450], [150, 39], [260, 450], [400, 100]]"
  result = run_on(ColumnFile { ..rectangle, bars })
  expect result.exit_code == 1 and not result.stdout.contains("Load cases")
  expect lines_under(result.stdout, "20 mm bars are refused:\n") == [
    "bar 3 overlaps bar 6",
    "bar 5 has less than 30 mm of cover at edge 1",
    "bar 6 overlaps bar 3",
    "bar 7 is outside the section",
    "",
    "No size is recommended: none of them fits.",
  ]
}

test "an octagon's bars that are set out for exactly the cover fit" {
  file = ColumnFile {
    outline: """
      [[250.0, 103.553391], [103.553391, 250.0], [-103.553391, 250.0], [-250.0, 103.553391],
       [-250.0, -103.553391], [-103.553391, -250.0], [103.553391, -250.0], [250.0, -103.553391]]
      """,
    bars: """
      [[200.0, 82.842712], [82.842712, 200.0], [-82.842712, 200.0], [-200.0, 82.842712],
       [-200.0, -82.842712], [-82.842712, -200.0], [82.842712, -200.0], [200.0, -82.842712]]
      """,
    sizes: "[20, 25]",
    loads: `[{"thrust": 2000, "mx": 150}]`,
  }

  stdout = """
    Section of 207107 mm² with 8 bars. Moments are about its centroid, (0.0, 0.0).

    Bar sizes
     Size  Steel mm²  Steel  Worst case  Share  Result
    20 mm       2513  1.21%           1  58.9%  passes
    25 mm       3927  1.90%                     refused

    25 mm bars are refused:
      bar 1 has less than 40 mm of cover at edge 1
      bar 2 has less than 40 mm of cover at edge 1
      bar 3 has less than 40 mm of cover at edge 2
      bar 4 has less than 40 mm of cover at edge 3
      bar 5 has less than 40 mm of cover at edge 4
      bar 6 has less than 40 mm of cover at edge 5
      bar 7 has less than 40 mm of cover at edge 6
      bar 8 has less than 40 mm of cover at edge 7

    Recommended: 20 mm bars.

    """
  expect run_on(file, "--size 25") == CommandResult { exit_code: 1, stdout }
}

test "a bar may be 0.002 mm short of cover or overlap by that, and no more" {
  file = ColumnFile {
    outline: rectangle.outline,
    bars: "[[49.998, 50], [250, 49.997], [50, 450], [69.998, 450], [250, 450], [230.003, 450]]",
    sizes: "[20]",
    loads: `[{"thrust": 1000}]`,
  }

  stdout = """
    Section of 150000 mm² with 6 bars. Moments are about its centroid, (150.0, 250.0).

    Bar sizes
     Size  Steel mm²  Steel  Worst case  Share  Result
    20 mm       1885  1.26%                     refused

    20 mm bars are refused:
      bar 2 has less than 40 mm of cover at edge 1
      bar 5 overlaps bar 6
      bar 6 overlaps bar 5

    No size is recommended: none of them fits.

    """
  expect run_on(file) == CommandResult { exit_code: 1, stdout }
}

test "each size has its own refusals, and edges are numbered as a clockwise outline gives them" {
  file = ColumnFile {
    ..rectangle,
    outline: "[[0, 0], [0, 600], [200, 600], [200, 200], [600, 200], [600, 0], [0, 0]]",
    cover: 40,
    bars: "[[50, 50], [400, 400], [170, 160], [550, 45], [550, 60], [50, 550]]",
    sizes: "[20, 22.225]",
    loads: `[{"thrust": 500}]`,
  }

  stdout = """
    Section of 200000 mm² with 6 bars. Moments are about its centroid, (220.0, 220.0).

    Bar sizes
         Size  Steel mm²  Steel  Worst case  Share  Result
        20 mm       1885  0.94%                     refused
    22.225 mm       2328  1.16%                     refused

    20 mm bars are refused:
      bar 2 is outside the section
      bar 4 has less than 40 mm of cover at edge 6
      bar 5 overlaps bar 4

    22.225 mm bars are refused:
      bar 1 has less than 40 mm of cover at edge 1
      bar 2 is outside the section
      bar 3 has less than 40 mm of cover at edge 3
      bar 4 has less than 40 mm of cover at edge 5
      bar 5 has less than 40 mm of cover at edge 5
      bar 6 has less than 40 mm of cover at edge 1

    No size is recommended: none of them fits.

    """
  expect run_on(file) == CommandResult { exit_code: 1, stdout }
}
