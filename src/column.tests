import math { pi, tau }
import ./sample_files { ColumnFile }
import ./samples { example, point, slender_example }

fn refusal(from: Str, to: Str, source: Str = example) -> Text {
  _ = parse(source.replace(from, to)) catch e { return e.message }
  "accepted"
}

test "the example is read, with its load cases in order" {
  column = parse(example)
  expect column.layout.outline.edges.size == 4 and column.layout.cover == 40
  expect column.layout.bars.size == 8 and column.layout.bars[1] == point(200, 56)
  expect column.bar_sizes == [16, 20, 25, 32, 40]
  expect column.concrete.squash_strain == 0.002 and column.steel.curve.last_strain() == 0.045
  expect column.cases.map(case => case.name) == ["gravity", "wind north", "wind east", "uplift"]
  expect column.cases[2].load == Forces { thrust: 1800.0, mx: 210.0, my: -300.0 }
  expect column.cases[3].load == Forces { thrust: -450.0, mx: 120.0, my: 0.0 }
}

test "positions are rounded to the nearest micrometer" {
  column = parse(example.replace("[200, 56]", "[212.1320344, 56.0996]"))
  expect column.layout.bars[1] == Point { x: 212_132, y: 56_100 }
}

test "a mistake is refused, with its place in the file" {
  expect refusal(`"mx": 520`, `"Mx": 520`)
    == `"loads[1]": line 14: Mx isn't allowed here. Did you mean mx?`
  expect refusal("4200", "42 00") == "must be JSON, but has a syntax error at line 13, column 38"
  expect refusal(`"mx": 520`, `"mx": 520, "mx": 0`) == `"loads[1].mx": appears twice`
  expect refusal(`"cover": 40,`, "") == `"cover": is needed`
  expect refusal("[400, 0]", "[400, 0, 0]") == `"outline[1][2]": has the wrong number of items`
}

test "a number that's out of range is refused" {
  expect refusal(`"cover": 40`, `"cover": -1`) == `"cover": must be from 0 to 100,000 mm`
  expect refusal("[16,", "[0,") == `"bar_sizes[0]": must be above 0, and at most 100,000 mm`
  expect refusal("[16,", "[15.8751,")
    == `"bar_sizes[0]": must have at most 3 digits after the point`
  expect refusal("[400, 0]", "[1e9, 0]") == `"outline[1][0]": must be within 100,000 mm of 0`
  expect refusal("[0.0035, 20]", "[3.5, 20]") == `"concrete[5][0]": a strain must be from 0 to 1`
  expect refusal("4200", each(`"NaN"`, "1.1e12", "-1.1e12"))
    == `"loads[0].thrust": must be within 1e12 of 0`
}

test "a concrete curve with tension in it is refused" {
  expect refusal("[[0, 0], [0.0005", "[[-0.0001, -3], [0, 0], [0.0005")
    == `"concrete[0][0]": a strain must be from 0 to 1`
  expect refusal("[0.0035, 20]", "[0.0035, -20]")
    == `"concrete[5][1]": a stress must be from 0 to 1,000,000 MPa`
}

test "a bad outline or curve is refused" {
  expect refusal("[400, 0], [400, 600]", "[400, 600], [400, 0]")
    == `"outline": edges 1 and 3 cross or touch`
  expect refusal("[400, 0]", "[0, 0]") == `"outline": corner 2 repeats the one before it`
  expect refusal("[400, 0], [400, 600], ", "") == `"outline": at least three corners are needed`
  expect refusal("[[0, 0], [0.002175", "[[0.002175") == `"steel": a curve must start at [0, 0]`
  expect refusal("[0.0035, 20]", "[0.0015, 20]")
    == `"concrete": each strain must be at least 1e-9 more than the one before it`
}

test "a member is read, and a case's factors are 1 unless they're given" {
  column = parse(slender_example)
  expect column.member == samples.member(6000.0, 4500.0) and parse(example).member is none
  expect column.cases[3..].map(case => (case.cmx, case.cmy)) == [(1.0, 1.0), (0.4, 0.6)]
}

test "a factor is refused without a member, even if it's 1" {
  field = each("cmx", "cmy")
  expect refusal(`"mx": 120`, "\"{field}\": {each(0, 1)}") == "\"loads[3].{field}\": needs a member"
}

fn member_refusal(from: Str, to: Str) -> Text { refusal(from, to, slender_example) }

test "a member needs all four fields, and no others" {
  expect member_refusal(`"lengths": [6000, 4500],`, "") == `"member.lengths": is needed`
  expect member_refusal(`"eccentricities": [20, 20],`, "") == `"member.eccentricities": is needed`
  expect member_refusal(`"concrete_modulus": 6000,`, "") == `"member.concrete_modulus": is needed`
  expect member_refusal(",\n    \"steel_modulus\": 200000", "")
    == `"member.steel_modulus": is needed`
  expect member_refusal(`"lengths"`, `"length"`).contains("length isn't allowed here")
  expect member_refusal("[6000, 4500]", each("6000", "[6000]", "[1, 2, 3]"))
    .starts_with(`"member.lengths`)
}

test "a member's figures and a case's factors are refused only outside their ranges" {
  expect member_refusal("4500]", each("0]", "0.0001]", "100000]")) == "accepted"
  expect member_refusal("4500]", each("-1]", "100001]"))
    == `"member.lengths[1]": must be from 0 to 100,000 mm`
  expect member_refusal("[20, 20]", "[0, 100000]") == "accepted"
  expect member_refusal("[20, 20]", each("[-1, 20]", "[100001, 20]"))
    == `"member.eccentricities[0]": must be from 0 to 100,000 mm`
  expect member_refusal(": 6000", each(": 1", ": 1e6")) == "accepted"
  expect member_refusal(": 6000", each(": 0.99", ": 1000001"))
    == `"member.concrete_modulus": must be from 1 to 1,000,000 MPa`
  expect member_refusal("200000", each("0", "1e6")) == "accepted"
  expect member_refusal("200000", each("-1", "1000001"))
    == `"member.steel_modulus": must be from 0 to 1,000,000 MPa`
  expect member_refusal("0.4", each("0", "1")) == "accepted"
  expect member_refusal("0.4", each("-0.1", "1.1")) == `"loads[4].cmx": must be from 0 to 1`
  expect member_refusal("0.6", each("1.1", "null")).starts_with(`"loads[4].cmy": `)
}

test "the least steel is a number from 0 to 100, and 0 unless it's given" {
  expect parse(example).least_steel == 0.0
  least = each(0.0, 1.0475, 100.0)
  expect parse(ColumnFile { least_steel: "{least}" }.text()).least_steel == least
}

test "any other least steel is refused by name" {
  expect refusal(`"cover"`, "\"least_steel\": {each("-0.001", "100.001", `"NaN"`)}, \"cover\"")
    == `"least_steel": must be from 0 to 100`
  value = each("null", `"1"`, `"1%"`, "true", "[1]", "[]", `{}`, "1e999")
  expect refusal(`"cover"`, "\"least_steel\": {value}, \"cover\"").starts_with(`"least_steel": `)
}

// The items of one of the example's lists that are written over several lines.
fn items_of(field: Str) -> Str {
  (_, some(rest)) = example.cut_text("\"{field}\": [") else panic("the example has that field")
  rest.cut_text("\n  ]").0
}

test "there must be a bar, a size and a load case" {
  expect refusal(items_of("bars"), "") == `"bars": at least one bar is needed`
  expect refusal("[16, 20, 25, 32, 40]", "[]") == `"bar_sizes": at least one size is needed`
  expect refusal(items_of("loads"), "") == `"loads": at least one load case is needed`
}

type Sides = Int where 3 <= it <= 32

// A regular polygon's corners as JSON, to six decimals.
fn ring(sides: Sides, radius: F64, turn: F64, center: F64) -> Text {
  corners = List.filled_by(sides, i => {
    angle = turn + tau * F64(i) / F64(sides)
    (x, y) = (center + radius * angle.cos(), center + radius * angle.sin())
    "[{x.to_fixed(6)}, {y.to_fixed(6)}]"
  })

  corners.join(", ")
}

test "bars that just touch and have just the cover fit, however they're rounded" (
  sides: Sides,
  turn: u16,
  center: u16,
) {
  // Each 20 mm bar touches its neighbors, and has 40 mm of cover at two edges.
  half_angle = pi / F64(sides)
  to_bar = 10.0 / half_angle.sin()
  to_corner = to_bar + 50.0 / half_angle.cos()
  outline = ring(sides, to_corner, F64(turn), F64(center) / 7.0)
  bars = ring(sides, to_bar, F64(turn), F64(center) / 7.0)
  drawn = example
    .replace("[0, 0], [400, 0], [400, 600], [0, 600]", outline)
    .replace(items_of("bars"), bars)
  layout = parse(drawn).layout
  expect layout.misfits(20) == []

  // These bars are 0.004 mm short of cover, which rounding can't hide.
  too_large = layout.misfits(20.008)
  expect too_large.size == sides and too_large.all(misfit => misfit.fault is :lacks_cover(_))
}
