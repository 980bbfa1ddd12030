// These tests run the real main on a simulated machine, as do those in command/, by topic.
import server/scenarios { CommandResult, run_command, start_command }
import ./sample_files { ColumnFile }
import ./samples { example }

with scenarios

// The machine has that text as column.json.
fn with_tool(source: Str, scene: fn()) {
  scenarios.run(main, autostart: false, files: [("column.json", source)], scene)
}

// `source` is both column.json and the standard input.
pub fn run_with(arguments: Str, source: Str = example) -> CommandResult {
  var result: CommandResult? = none
  with_tool(source, () => { result = run_command(arguments, input: source) })
  result else panic("the command ran")
}

pub fn run_on(file: ColumnFile, options: Str = "") -> CommandResult {
  run_with("- {options}", file.text())
}

const first_example: Str = embed "command/reports/first_example.txt"

test "the whole report for a column whose curves never fall" {
  expect run_with("column.json") == CommandResult { exit_code: 0, stdout: first_example }
}

test "--size shows another size, and the exit code is for that one" {
  light = run_with("column.json --size 16")
  expect light.exit_code == 1 and light.stdout.contains("Load cases with 16 mm bars")
  expect light.stdout.ends_with("Recommended: 25 mm bars.\n")
  expect run_with("column.json --size 32").exit_code == 0
  expect run_with("column.json --size 40").exit_code == 1
  expect run_with("column.json --size 22.5")
    == CommandResult { exit_code: 2, stderr: "colcap: --size: 22.5 mm isn't in bar_sizes\n" }
}

test "bad input exits with 2" {
  expect run_with("x")
    == CommandResult { exit_code: 2, stderr: "colcap: \"x\": no such file or folder\n" }
  expect run_with("-", "\{}")
    == CommandResult { exit_code: 2, stderr: "colcap: \"outline\": is needed\n" }
  expect run_with("").exit_code == 2
  expect run_with("--help").stdout.contains("usage")
}

test "a crossed outline, a misspelled field or a size that isn't listed gets no report" {
  crossed = ColumnFile { outline: "[[0, 0], [400, 600], [400, 0], [0, 600]]" }
  misspelled = ColumnFile { loads: `[{"name": "wind", "thrust": 2400, "Mx": 520}]` }
  (file, options, message) = each(
    (crossed, "", `"outline": edges 1 and 3 cross or touch`),
    (misspelled, "", `"loads[0]": line 2: Mx isn't allowed here. Did you mean mx?`),
    (ColumnFile {}, "--size 22", "--size: 22 mm isn't in bar_sizes"),
  )
  expect run_on(file, options) == CommandResult { exit_code: 2, stderr: "colcap: {message}\n" }
}

test "a reader that goes away ends the tool with 141" {
  with_tool(example, () => {
    process = start_command("column.json")
    process.close_output()
    expect process.wait_for_exit(1m) == 141
  })
}
