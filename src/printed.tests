// Helpers that read a printed report.

// Each line, with single spaces between its columns.
pub fn squeezed_lines(text: Str) -> List<Text> {
  text.lines().map(line => line.words().list().join(" "))
}

fn text_under(report: Str, heading: Str) -> Str {
  report.cut_text(heading).1 else panic("the report has no heading \"{heading}\"")
}

// The squeezed lines from a heading to the end of the report.
pub fn lines_under(report: Str, heading: Str) -> List<Text> {
  squeezed_lines(text_under(report, heading))
}

// The report from the table of load cases on, or else from that of the bar sizes.
pub fn tables(report: Str) -> Str {
  start = report.find_bytes("Load cases") else report.find_bytes("Bar sizes")
  report[(start else panic("a report lists the bar sizes"))..]
}

// The row and the column of the X, in the plot under a heading.
pub fn mark(report: Str, heading: Str) -> (Int, Int)? {
  lines = text_under(report, heading).lines()
  row = try lines.find_where(line => line.has('X'))
  (row, try lines[row].find('X'))
}

// A curve's squeezed lines. `scale` is the one under the plot, and `titles` heads the table's rows.
pub data Figure { plot: List<Text>, scale: Text, titles: Text, rows: List<Text> }

// Reads the curve that the text starts with. A blank line parts its plot from its table.
pub fn Figure.new(text: Str) -> Figure {
  (drawing, some(rest)) = text.cut_text("\n\n") else panic("a plot has a table under it")
  (plot, points) = (squeezed_lines(drawing), squeezed_lines(rest.cut_text("\n\n").0))
  last = plot.size - 1
  Figure { plot: copy plot[..last], scale: plot[last], titles: points[0], rows: copy points[1..] }
}

pub fn figure_under(report: Str, heading: Str) -> Figure { Figure(text_under(report, heading)) }

// The table's points as they're printed, down each pair of columns in turn.
pub fn Figure.points(self) -> List<(Text, Text)> {
  rows = @rows.map(row => row.words().list())
  var points = List<(Text, Text)>()
  for at in 0..rows[0].size by 2 {
    for row in rows {
      if at < row.size { points.push((copy row[at], copy row[at + 1])) }
    }
  }

  points
}
