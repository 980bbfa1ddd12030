// Writes a design as text for the terminal.
import parallel
import unicode { Align }
import vectors { Vec2, vec2 }
import ./checks { Finding }
import ./column { Column, LoadCase }
import ./contour { Contour }
import ./curves
import ./design { Design, Trial, governing_case }
import ./layout { Layout, Millimeters, Misfit }
import ./plot
import ./section { Forces, Plane, Section }
import ./slice { Axis }

// `shown` is the trial whose curves and load cases are given. Its moment curve is at `thrust`, or
// else at the worst case's.
pub fn write(column: Column, design: Design, shown: Trial?, thrust: F64?) -> Text {
  var parts: List<Text> = [describe_section(column.layout)]
  if shown is some(trial) and trial.outcome is :rated(findings) {
    section = column.section(trial.diameter)
    bars = "{mm(trial.diameter)} bars"
    worst = governing_case(findings)
    drawn_at = thrust else column.cases[worst].load.thrust
    (thrusts, moments) = parallel.both_complete(
      () => parallel.map(Axis.all, axis => thrust_figure(section, axis)),
      () => moment_figure(section, drawn_at, worst + 1, findings[worst].governing()?.load),
    )
    for drawn in thrusts + [moments] { parts.push("Capacity with {bars}: {drawn}") }
    parts.push("Load cases with {bars}\n" + case_table(column, section, findings))
  }

  parts.push("Bar sizes\n" + size_table(column, design))
  for trial in design.trials {
    if trial.outcome is :refused(misfits) {
      lines = misfits.map(misfit => "  {describe_misfit(misfit, column.layout.cover)}\n")
      parts.push("{mm(trial.diameter)} bars are refused:\n" + lines.join(""))
    }
  }

  parts.push(verdict(design))
  parts.join("\n")
}

fn describe_section(layout: Layout) -> Text {
  (area, centroid) = (layout.outline.area().to_fixed(0), layout.outline.centroid())
  at = "({fixed(centroid.x)}, {fixed(centroid.y)})"
  bars = layout.bars.size.with_noun("bar", "bars")
  "Section of {area} mm² with {bars}. Moments are about its centroid, {at}.\n"
}

const no_curve = "No balance was found for a part of this curve.\n"

fn thrust_figure(section: Section, axis: Axis) -> Text {
  heading = "thrust N against M{axis.name}\n"
  curve = curves.thrust_curve(section, axis) catch curves.LeftOut {} { return heading + no_curve }

  heading + figure("M{axis.name} kNm", "N kN", curve, none)
}

// A case's design load is marked if it has one, and if that's at the curve's thrust.
fn moment_figure(section: Section, thrust: F64, case_number: Int, design_load: Forces?) -> Text {
  heading = "My against Mx at {fixed(thrust)} kN"
  found = curves.moment_curve(section, thrust) catch curves.LeftOut {} {
    return "{heading}\n{no_curve}"
  }

  curve = found else {
    (least, greatest) = section.thrust_range()
    return "{heading}\nThere's a curve only between {fixed(least)} and {fixed(greatest)} kN.\n"
  }

  if design_load is some(load) and load.thrust == thrust {
    return "{heading}, with case {case_number} as X\n"
      + figure("Mx kNm", "My kNm", curve, vec2(load.mx, load.my))
  }

  "{heading}\n" + figure("Mx kNm", "My kNm", curve, none)
}

const plot_width = 65
const plot_height = 23
const point_columns = 4
const rough_note = "Part of this curve is rough, so go by the shares.\n"

// A plot whose axes are labeled at their ends, and then the curve's points in order.
fn figure(across: Str, up: Str, curve: Contour, mark: Vec2<F64>?) -> Text {
  points = curve.points
  (low, high) = plot.extent(points, mark)
  var rows = List<List<Text>>()
  for line in plot.draw(points, mark, plot_width, plot_height) { rows.push(["", line]) }
  rows[0][0] = "{up} {fixed(high.y)}"
  rows[plot_height - 1][0] = fixed(low.y)
  (left, right) = (fixed(low.x), "{across} {fixed(high.x)}")
  rows.push(["", left + " {right}".pad_start(plot_width - left.size)])
  note = if curve.is_rough { rough_note } else { "" }
  note + unicode.format_table(rows, [:right, :left]) + "\n" + point_table(across, up, points)
}

fn point_table(across: Str, up: Str, points: [Vec2<F64>]) -> Text {
  points_per_column = points.size.ceil_div(point_columns)
  var rows = List.filled(points_per_column + 1, List<Text>())
  for i, point in points {
    if i % points_per_column == 0 { rows[0].append(["  {across}", up]) }
    rows[1 + i % points_per_column].append([fixed(point.x), fixed(point.y)])
  }

  unicode.format_table(rows, rows[0].map(_ => Align.right))
}

// The columns of the table of load cases. Words are aligned left, and figures right.
table CaseField | title: Str   | align: Align | needs_member: Bool {
  number        | "#"          | :right       | false
  case_name     | "Case"       | :left        | false
  thrust        | "Thrust kN"  | :right       | false
  mx            | "Mx kNm"     | :right       | false
  my            | "My kNm"     | :right       | false
  check         | "Check"      | :left        | true
  design_mx     | "Design Mx"  | :right       | true
  design_my     | "Design My"  | :right       | true
  share         | "Share"      | :right       | false
  result        | "Result"     | :left        | false
  axis_angle    | "Axis angle" | :right       | false
  depth         | "Depth mm"   | :right       | false
}

fn case_fields(column: Column) -> List<CaseField> {
  claim result.size > 2 and result[0] == :number and result[1] == :case_name and result.has(:result)

  CaseField.all.filter(field => column.member is not none or not field.needs_member)
}

fn case_table(column: Column, section: Section, findings: [Finding]) -> Text {
  fields = case_fields(column)
  heading: List<Text> = fields.map(field => copy field.title)
  rows = case_rows(fields, column.cases, findings, section)
  unicode.format_table([heading] + rows, fields.map(field => field.align))
}

fn case_rows(
  fields: [CaseField],
  cases: [LoadCase],
  findings: [Finding],
  section: Section,
) -> List<List<Text>> {
  require findings.size == cases.size

  // Each case has one row, in the order given, with its own number, name and result.
  claim result.size == cases.size
  claim every i, row in result {
    row.size == fields.size and every at, field in fields {
      match field {
        :number => row[at] == "{i + 1}"
        :case_name => row[at] == cases[i].name
        :result => row[at] == if findings[i].passes() { "passes" } else { "FAILS" }
        else => true
      }
    }
  }

  List.filled_by(cases.size, i => {
    fields.map(field => case_cell(field, i + 1, cases[i], findings[i], section) else "")
  })
}

// Returns none for a cell that's blank.
fn case_cell(
  field: CaseField,
  number: Int,
  case: LoadCase,
  finding: Finding,
  section: Section,
) -> Text? {
  match field {
    :number => "{number}"
    :case_name => case.name
    :thrust => fixed(case.load.thrust)
    :mx => fixed(case.load.mx)
    :my => fixed(case.load.my)
    :check => try finding.governing()?.check.label
    :design_mx => fixed(try finding.governing()?.load.mx)
    :design_my => fixed(try finding.governing()?.load.my)
    :share => share(finding)
    :result => pass_or_fail(finding.passes())
    :axis_angle => axis_angle(section, try plane_at_capacity(finding))
    :depth => axis_depth(section, try plane_at_capacity(finding)).map(fixed)
  }
}

fn plane_at_capacity(finding: Finding) -> Plane? { finding.governing()?.rating.limit()?.plane }

// The neutral axis's angle from x, with the squeezed side on its left.
fn axis_angle(section: Section, plane: Plane) -> Text {
  if axis_depth(section, plane) is none { return "outside" }
  degrees = (-plane.slope.x).atan2(plane.slope.y).to_degrees().round_to(1)
  angle = if degrees == -180.0 { 180.0 } else { degrees }
  "{fixed(angle)}°"
}

// The depth of the squeezed side, or none if the neutral axis is outside the section.
fn axis_depth(section: Section, plane: Plane) -> F64? {
  (least, greatest) = section.strain_range(plane)
  if least >= 0.0 or greatest <= 0.0 { none } else { greatest / plane.slope.length() }
}

// The columns of the table of bar sizes.
table SizeField | title: Str    | align: Align | needs_member: Bool {
  diameter      | "Size"        | :right       | false
  steel_area    | "Steel mm²"   | :right       | false
  steel_part    | "Steel"       | :right       | false
  buckling      | "Buckling kN" | :right       | true
  worst_case    | "Worst case"  | :right       | false
  share         | "Share"       | :right       | false
  result        | "Result"      | :left        | false
}

fn size_table(column: Column, design: Design) -> Text {
  fields = SizeField.all.filter(field => column.member is not none or not field.needs_member)
  heading: List<Text> = fields.map(field => copy field.title)
  rows = design.trials.map(trial => fields.map(field => size_cell(field, column, trial) else ""))
  unicode.format_table([heading] + rows, fields.map(field => field.align))
}

// Returns none for a cell that's blank.
fn size_cell(field: SizeField, column: Column, trial: Trial) -> Text? {
  match field {
    :diameter => mm(trial.diameter)
    :steel_area => column.steel_area(trial.diameter).to_fixed(0)
    :steel_part => "{column.steel_percentage(trial.diameter).to_fixed(2)}%"
    :buckling => {
      if trial.outcome is :refused(_) { return none }
      column.reinforced(trial.diameter).strut?.buckling_thrust.map(fixed) else "none"
    }
    :worst_case => "{(try worst_case(trial)).0}"
    :share => share((try worst_case(trial)).1)
    :result => size_result(trial)
  }
}

// Its number and its finding, or none if the size is refused.
fn worst_case(trial: Trial) -> (Int, Finding)? {
  :rated(findings) = trial.outcome else return none
  worst = governing_case(findings)
  (worst + 1, findings[worst])
}

fn size_result(trial: Trial) -> Text {
  if trial.outcome is :refused(_) { return "refused" }
  if trial.passes() and not trial.has_enough_steel { return "too light" }
  pass_or_fail(trial.passes())
}

fn describe_misfit(misfit: Misfit, cover: Millimeters) -> Text {
  match misfit.fault {
    :outside => "bar {misfit.bar} is outside the section"
    :lacks_cover(edge) => "bar {misfit.bar} has less than {mm(cover)} of cover at edge {edge}"
    :overlaps(other) => "bar {misfit.bar} overlaps bar {other}"
  }
}

fn verdict(design: Design) -> Text {
  size = design.recommended else return "No size is recommended: {why_no_size(design)}.\n"
  if design.lightest_passing is some(lightest) and lightest != size {
    return "Recommended: {mm(size)} bars, up from {mm(lightest)} for the least steel.\n"
  }

  "Recommended: {mm(size)} bars.\n"
}

fn why_no_size(design: Design) -> Str {
  if design.nearest_miss() is none { return "none of them fits" }
  if design.lightest_passing is none { return "none that fits passes every load case" }
  if not design.trials.any(trial => trial.has_enough_steel) { return "none has enough steel" }
  "none with enough steel fits and passes every load case"
}

// An overload is never rounded down to 100.0%.
fn share(finding: Finding) -> Text {
  rating = finding.governing()?.rating else return "buckles"
  percent = 100.0 * (rating.share() else return "no balance")
  "{fixed(if rating.passes() { percent } else { max(percent, 100.1) })}%"
}

fn pass_or_fail(passes: Bool) -> Text {
  if passes { "passes" } else { "FAILS" }
}

pub fn mm(length: Millimeters) -> Text { "{length.text().without_trailing_zeros()} mm" }

// Rounding first keeps a tiny negative number from printing as -0.0.
fn fixed(value: F64) -> Text { value.round_to(1).to_fixed(1) }
