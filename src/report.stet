// Writes a design as text for the terminal.
import unicode
import ./capacity { Rating }
import ./column { Column, LoadCase }
import ./design { Design, Trial, governing_case }
import ./layout { Millimeters, Misfit }
import ./section { Plane, Section }

// `shown` is the trial whose load cases are listed.
pub fn write(column: Column, design: Design, shown: Trial?) -> Text {
  var parts: List<Text> = [describe_section(column)]
  if shown is some(trial) and trial.outcome is :rated(ratings) {
    section = column.section(trial.diameter)
    parts.push("Load cases with {mm(trial.diameter)} bars\n" + case_table(column, section, ratings))
  }

  parts.push("Bar sizes\n" + size_table(column, design))
  for trial in design.trials {
    if trial.outcome is :refused(misfits) {
      lines = misfits.map(misfit => "  {describe_misfit(misfit, column.layout.cover)}\n")
      parts.push("{mm(trial.diameter)} bars are refused:\n" + lines.join(""))
    }
  }

  parts.push(verdict(design))
  parts.join("\n")
}

fn describe_section(column: Column) -> Text {
  section = column.section(column.bar_sizes[0])
  centroid = "({fixed(section.centroid.x)}, {fixed(section.centroid.y)})"
  bars = column.layout.bars.size.with_noun("bar", "bars")
  "Section of {section.area.to_fixed(0)} mm² with {bars}. Moments are about its centroid, {centroid}.\n"
}

fn case_table(column: Column, section: Section, ratings: [Rating]) -> Text {
  heading: List<Text> = [
    "#", "Case", "Thrust kN", "Mx kNm", "My kNm", "Share", "Result", "Axis angle", "Depth mm",
  ]
  rows = List.filled_by(ratings.size, i => case_row(i + 1, column.cases[i], ratings[i], section))
  unicode.format_table([heading] + rows, [
    :right,
    :left,
    :right,
    :right,
    :right,
    :right,
    :left,
    :right,
    :right,
  ])
}

fn case_row(number: Int, case: LoadCase, rating: Rating, section: Section) -> List<Text> {
  var row: List<Text> = ["{number}", case.name]
  row.append([fixed(case.load.thrust), fixed(case.load.mx), fixed(case.load.my)])
  row.append([share(rating), pass_or_fail(rating.passes())])
  if rating.limit() is some(limit) { row.append(neutral_axis(section, limit.plane)) }
  row
}

// The axis's angle from x, with the squeezed side on its left, and the depth of that side.
fn neutral_axis(section: Section, plane: Plane) -> List<Text> {
  (least, greatest) = section.strain_range(plane)
  if least >= 0.0 or greatest <= 0.0 { return ["outside"] }
  degrees = (-plane.slope.x).atan2(plane.slope.y).to_degrees().round_to(1)
  angle = if degrees == -180.0 { 180.0 } else { degrees }
  ["{fixed(angle)}°", fixed(greatest / plane.slope.length())]
}

fn size_table(column: Column, design: Design) -> Text {
  var rows: List<List<Text>> = [["Size", "Steel mm²", "Steel", "Worst case", "Share", "Result"]]
  for trial in design.trials {
    section = column.section(trial.diameter)
    steel = section.bar_area * F64(column.layout.bars.size)
    var row: List<Text> = [mm(trial.diameter), steel.to_fixed(0)]
    row.push("{(100.0 * steel / section.area).to_fixed(2)}%")
    match trial.outcome {
      :refused(_) => row.append(["", "", "refused"])
      :rated(ratings) => {
        worst = governing_case(ratings)
        row.append(["{worst + 1}", share(ratings[worst]), pass_or_fail(trial.passes())])
      }
    }

    rows.push(row)
  }

  unicode.format_table(rows, [:right, :right, :right, :right, :right, :left])
}

fn describe_misfit(misfit: Misfit, cover: Millimeters) -> Text {
  match misfit.fault {
    :outside => "bar {misfit.bar} is outside the section"
    :lacks_cover(edge) => "bar {misfit.bar} has less than {mm(cover)} of cover at edge {edge}"
    :overlaps(other) => "bar {misfit.bar} overlaps bar {other}"
  }
}

fn verdict(design: Design) -> Text {
  if design.recommended is some(size) { return "Recommended: {mm(size)} bars.\n" }
  if design.nearest_miss() is none { return "No size is recommended: none of them fits.\n" }
  "No size is recommended: none that fits passes every load case.\n"
}

// An overload is never rounded down to 100.0%.
fn share(rating: Rating) -> Text {
  percent = 100.0 * (rating.share() else return "no balance")
  "{fixed(if rating.passes() { percent } else { max(percent, 100.1) })}%"
}

fn pass_or_fail(passes: Bool) -> Text {
  if passes { "passes" } else { "FAILS" }
}

pub fn mm(length: Millimeters) -> Text { "{length.text().without_trailing_zeros()} mm" }

// Rounding first keeps a tiny negative number from printing as -0.0.
fn fixed(value: F64) -> Text { value.round_to(1).to_fixed(1) }
