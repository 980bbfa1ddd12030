// The command: reads a column's file, designs the column and prints the report.
import cli
import io
import system
import ./column { Load }
import ./design
import ./layout { Diameter }
import ./report

// Checks a reinforced concrete column against its load cases, and finds the lightest listed bar
// size that passes and has enough steel. Exits with 0 if the size that's shown does both, and with
// 1 if it doesn't.
data Options {
  file: cli.FileOrDash,  // the column, as JSON, or - for standard input
  size: Diameter?,       // show this listed bar size, and not the recommended one
  thrust: Load?,         // draw the moment curve at this thrust, and not the worst case's
}

Options is cli.Cli { file as "FILE", size as "--size MM", thrust as "--thrust KN" }

table Exit    | code: u8 {
  passed      | 0
  not_passed  | 1
  bad_input   | 2
  output_lost | 3
}

fn report_error(exit: Exit, message: Str) -> u8 {
  io.report(exit.code, "colcap: {system.unquoted_line(message)}")
}

fn main() -> u8 {
  options = cli.read<Options>("colcap") catch e { return cli.report(e) }
  source = io.reader_or_stdin(options.file.path()).read_all() catch e {
    return report_error(:bad_input, "{e}")
  }

  given = column.parse(source) catch e { return report_error(:bad_input, e.message) }
  if options.size is some(size) and not given.bar_sizes.has(size) {
    return report_error(:bad_input, "--size: {report.mm(size)} isn't in bar_sizes")
  }

  designed = design.design(given)
  shown_size = options.size else designed.size_to_show()
  shown = designed.trials.first_where(trial => trial.diameter == shown_size)
  io.with_stdout(add => add(report.write(given, designed, shown, options.thrust))) catch e {
    return report_error(:output_lost, "the output is incomplete: {e}")
  }

  if shown is some(trial) and trial.is_adequate() { Exit.passed.code } else { Exit.not_passed.code }
}
