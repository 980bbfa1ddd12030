// Writes a design as text for the terminal.
import parallel
import unicode
import vectors { Vec2, vec2 }
import ./checks { Finding }
import ./column { Column, LoadCase }
import ./contour { Contour }
import ./curves
import ./design { Design, Trial, governing_case }
import ./layout { Layout, Millimeters, Misfit }
import ./plot
import ./section { Forces, Plane, Section }
import ./slice { Axis }

// `shown` is the trial whose curves and load cases are given. Its moment curve is at `thrust`, or
// else at the worst case's.
pub fn write(column: Column, design: Design, shown: Trial?, thrust: F64?) -> Text {
  var parts: List<Text> = [describe_section(column.layout)]
  if shown is some(trial) and trial.outcome is :rated(findings) {
    section = column.section(trial.diameter)
    bars = "{mm(trial.diameter)} bars"
    worst = governing_case(findings)
    drawn_at = thrust else column.cases[worst].load.thrust
    (thrusts, moments) = parallel.both_complete(
      () => parallel.map(Axis.all, axis => thrust_figure(section, axis)),
      () => moment_figure(section, drawn_at, worst + 1, findings[worst].governing()?.load),
    )
    for drawn in thrusts + [moments] { parts.push("Capacity with {bars}: {drawn}") }
    parts.push("Load cases with {bars}\n" + case_table(column, section, findings))
  }

  parts.push("Bar sizes\n" + size_table(column, design))
  for trial in design.trials {
    if trial.outcome is :refused(misfits) {
      lines = misfits.map(misfit => "  {describe_misfit(misfit, column.layout.cover)}\n")
      parts.push("{mm(trial.diameter)} bars are refused:\n" + lines.join(""))
    }
  }

  parts.push(verdict(design))
  parts.join("\n")
}

fn describe_section(layout: Layout) -> Text {
  (area, centroid) = (layout.outline.area().to_fixed(0), layout.outline.centroid())
  at = "({fixed(centroid.x)}, {fixed(centroid.y)})"
  bars = layout.bars.size.with_noun("bar", "bars")
  "Section of {area} mm² with {bars}. Moments are about its centroid, {at}.\n"
}

const no_curve = "No balance was found for a part of this curve.\n"

fn thrust_figure(section: Section, axis: Axis) -> Text {
  heading = "thrust N against M{axis.name}\n"
  curve = curves.thrust_curve(section, axis) catch curves.LeftOut {} { return heading + no_curve }

  heading + figure("M{axis.name} kNm", "N kN", curve, none)
}

// A case's design load is marked if it has one, and if that's at the curve's thrust.
fn moment_figure(section: Section, thrust: F64, case_number: Int, design_load: Forces?) -> Text {
  heading = "My against Mx at {fixed(thrust)} kN"
  found = curves.moment_curve(section, thrust) catch curves.LeftOut {} {
    return "{heading}\n{no_curve}"
  }

  curve = found else {
    (least, greatest) = section.thrust_range()
    return "{heading}\nThere's a curve only between {fixed(least)} and {fixed(greatest)} kN.\n"
  }

  if design_load is some(load) and load.thrust == thrust {
    return "{heading}, with case {case_number} as X\n"
      + figure("Mx kNm", "My kNm", curve, vec2(load.mx, load.my))
  }

  "{heading}\n" + figure("Mx kNm", "My kNm", curve, none)
}

const plot_width = 65
const plot_height = 23
const point_columns = 4
const rough_note = "Part of this curve is rough, so go by the shares.\n"

// A plot whose axes are labeled at their ends, and then the curve's points in order.
fn figure(across: Str, up: Str, curve: Contour, mark: Vec2<F64>?) -> Text {
  points = curve.points
  (low, high) = plot.extent(points, mark)
  var rows = List<List<Text>>()
  for line in plot.draw(points, mark, plot_width, plot_height) { rows.push(["", line]) }
  rows[0][0] = "{up} {fixed(high.y)}"
  rows[plot_height - 1][0] = fixed(low.y)
  (left, right) = (fixed(low.x), "{across} {fixed(high.x)}")
  rows.push(["", left + " {right}".pad_start(plot_width - left.size)])
  note = if curve.is_rough { rough_note } else { "" }
  note + unicode.format_table(rows, [:right, :left]) + "\n" + point_table(across, up, points)
}

fn point_table(across: Str, up: Str, points: [Vec2<F64>]) -> Text {
  points_per_column = points.size.ceil_div(point_columns)
  var rows = List.filled(points_per_column + 1, List<Text>())
  for i, point in points {
    if i % points_per_column == 0 { rows[0].append(["  {across}", up]) }
    rows[1 + i % points_per_column].append([fixed(point.x), fixed(point.y)])
  }

  unicode.format_table(rows, rows[0].map(_ => unicode.Align.right))
}

fn case_table(column: Column, section: Section, findings: [Finding]) -> Text {
  var heading: List<Text> = ["#", "Case", "Thrust kN", "Mx kNm", "My kNm"]
  if column.member is not none { heading.append(["Check", "Design Mx", "Design My"]) }
  heading.append(["Share", "Result", "Axis angle", "Depth mm"])
  aligned_table(heading, case_rows(column.cases, findings, section, column.member is not none))
}

// Words are aligned left, and figures right.
fn aligned_table(heading: List<Text>, rows: List<List<Text>>) -> Text {
  alignments = heading.map(title => {
    if title is "Case" | "Check" | "Result" { unicode.Align.left } else { unicode.Align.right }
  })

  unicode.format_table([heading] + rows, alignments)
}

fn case_rows(
  cases: [LoadCase],
  findings: [Finding],
  section: Section,
  has_member: Bool,
) -> List<List<Text>> {
  require findings.size == cases.size

  // Each case has one row, in the order given, with its own number, name and result.
  claim result.size == cases.size
  claim every i, row in result {
    result_at = if has_member { 9 } else { 6 }
    row.size > result_at
      and row[0] == "{i + 1}"
      and row[1] == cases[i].name
      and row[result_at] == if findings[i].passes() { "passes" } else { "FAILS" }
  }

  List.filled_by(cases.size, i => case_row(i + 1, cases[i], findings[i], section, has_member))
}

fn case_row(
  number: Int,
  case: LoadCase,
  finding: Finding,
  section: Section,
  has_member: Bool,
) -> List<Text> {
  var row: List<Text> = ["{number}", case.name]
  row.append([fixed(case.load.thrust), fixed(case.load.mx), fixed(case.load.my)])
  if has_member { row.append(governing_check(finding)) }
  row.append([share(finding), pass_or_fail(finding.passes())])
  if finding.governing()?.rating.limit() is some(limit) {
    row.append(neutral_axis(section, limit.plane))
  }

  row
}

fn governing_check(finding: Finding) -> List<Text> {
  governing = finding.governing() else return ["", "", ""]
  [governing.check.label, fixed(governing.load.mx), fixed(governing.load.my)]
}

// The axis's angle from x, with the squeezed side on its left, and the depth of that side.
fn neutral_axis(section: Section, plane: Plane) -> List<Text> {
  (least, greatest) = section.strain_range(plane)
  if least >= 0.0 or greatest <= 0.0 { return ["outside"] }
  degrees = (-plane.slope.x).atan2(plane.slope.y).to_degrees().round_to(1)
  angle = if degrees == -180.0 { 180.0 } else { degrees }
  ["{fixed(angle)}°", fixed(greatest / plane.slope.length())]
}

fn size_table(column: Column, design: Design) -> Text {
  var heading: List<Text> = ["Size", "Steel mm²", "Steel"], rows = List<List<Text>>()
  if column.member is not none { heading.push("Buckling kN") }
  heading.append(["Worst case", "Share", "Result"])
  for trial in design.trials {
    var row: List<Text> = [mm(trial.diameter), column.steel_area(trial.diameter).to_fixed(0)]
    row.push("{column.steel_percentage(trial.diameter).to_fixed(2)}%")
    if column.reinforced(trial.diameter).strut is some(strut) {
      buckling = strut.buckling_thrust.map(fixed) else "none"
      row.push(if trial.outcome is :refused(_) { "" } else { buckling })
    }

    match trial.outcome {
      :refused(_) => row.append(["", "", "refused"])
      :rated(findings) => {
        worst = governing_case(findings)
        row.append(["{worst + 1}", share(findings[worst]), size_result(trial)])
      }
    }

    rows.push(row)
  }

  aligned_table(heading, rows)
}

fn size_result(trial: Trial) -> Text {
  if trial.passes() and not trial.has_enough_steel { return "too light" }
  pass_or_fail(trial.passes())
}

fn describe_misfit(misfit: Misfit, cover: Millimeters) -> Text {
  match misfit.fault {
    :outside => "bar {misfit.bar} is outside the section"
    :lacks_cover(edge) => "bar {misfit.bar} has less than {mm(cover)} of cover at edge {edge}"
    :overlaps(other) => "bar {misfit.bar} overlaps bar {other}"
  }
}

fn verdict(design: Design) -> Text {
  size = design.recommended else return "No size is recommended: {why_no_size(design)}.\n"
  if design.lightest_passing is some(lightest) and lightest != size {
    return "Recommended: {mm(size)} bars, up from {mm(lightest)} for the least steel.\n"
  }

  "Recommended: {mm(size)} bars.\n"
}

fn why_no_size(design: Design) -> Str {
  if design.nearest_miss() is none { return "none of them fits" }
  if design.lightest_passing is none { return "none that fits passes every load case" }
  if not design.trials.any(trial => trial.has_enough_steel) { return "none has enough steel" }
  "none with enough steel fits and passes every load case"
}

// An overload is never rounded down to 100.0%.
fn share(finding: Finding) -> Text {
  rating = finding.governing()?.rating else return "buckles"
  percent = 100.0 * (rating.share() else return "no balance")
  "{fixed(if rating.passes() { percent } else { max(percent, 100.1) })}%"
}

fn pass_or_fail(passes: Bool) -> Text {
  if passes { "passes" } else { "FAILS" }
}

pub fn mm(length: Millimeters) -> Text { "{length.text().without_trailing_zeros()} mm" }

// Rounding first keeps a tiny negative number from printing as -0.0.
fn fixed(value: F64) -> Text { value.round_to(1).to_fixed(1) }
