// Reads the JSON file that describes a column and its load cases.
import json { Json }
import ./geometry { Coordinate, Outline, OutlineProblem, Point }
import ./layout { Cover, Diameter, Layout, Millimeters, area_of_bar }
import ./materials { Concrete, Knot, Steel, Strain, Stress }
import ./member { Member, Reinforced }
import ./section { Forces, Section }

pub type Factor = F64 where 0.0 <= it <= 1.0, "must be from 0 to 1"
pub type Percentage = F64 where 0.0 <= it <= 100.0, "must be from 0 to 100"

// `cmx` and `cmy` turn the load's moments, which are at the column's end, into mid-height ones.
pub data LoadCase { name: Text, load: Forces, cmx: Factor = 1.0, cmy: Factor = 1.0 }

pub data Column {
  layout: Layout,
  bar_sizes: List<Diameter>,
  concrete: Concrete,
  steel: Steel,
  cases: List<LoadCase>,
  member: Member? = none,
  least_steel: Percentage = 0.0,  // of the outline's area
}

pub fn Column.section(self, diameter: Diameter) -> Section {
  Section(@layout, diameter, @concrete, @steel)
}

pub fn Column.reinforced(self, diameter: Diameter) -> Reinforced {
  claim identical(result.section, @section(diameter))
  claim identical(result.strut?.member, @member)

  Reinforced(@section(diameter), @member)
}

// In mm².
pub fn Column.steel_area(self, diameter: Diameter) -> F64 {
  area_of_bar(diameter) * F64(@layout.bars.size)
}

pub fn Column.steel_percentage(self, diameter: Diameter) -> F64 {
  100.0 * @steel_area(diameter) / @layout.outline.area()
}

pub data InvalidColumn { message: Text }

type Position = F64 where -100_000.0 <= it <= 100_000.0, "must be within 100,000 mm of 0"
pub type Load = F64 where -1e12 <= it <= 1e12, "must be within 1e12 of 0"

data FileCase {
  name: Text = "",
  thrust: Load = 0.0,
  mx: Load = 0.0,
  my: Load = 0.0,
  cmx: Factor? = none,
  cmy: Factor? = none,
}

FileCase is Json { null_is_none = false }

data File is Json {
  outline: List<(Position, Position)>,
  cover: Cover,
  bars: List<(Position, Position)>,
  bar_sizes: List<Diameter>,
  concrete: List<(Strain, Stress)>,
  squash_strain: Strain? = none,
  steel: List<(Strain, Stress)>,
  loads: List<FileCase>,
  member: Member? = none,
  least_steel: Percentage = 0.0,
}

pub fn parse(source: [u8]) -> Column {
  // A misspelled field is refused, since a moment that's skipped could let a case pass.
  file = json.decode_strict<File>(source) catch e { fail InvalidColumn { message: "{e}" } }
  if file.bars.is_empty() { fail invalid("bars", "at least one bar is needed") }
  if file.bar_sizes.is_empty() { fail invalid("bar_sizes", "at least one size is needed") }
  if file.loads.is_empty() { fail invalid("loads", "at least one load case is needed") }
  if file.member is none {
    for i, case in file.loads {
      if case.cmx is not none { fail invalid("loads[{i}].cmx", "needs a member") }
      if case.cmy is not none { fail invalid("loads[{i}].cmy", "needs a member") }
    }
  }

  outline = Outline(to_points(file.outline)) catch e { fail invalid("outline", describe(e)) }
  concrete = Concrete(to_knots(file.concrete), file.squash_strain) catch e {
    fail invalid("concrete", e.message)
  }

  steel = Steel(to_knots(file.steel)) catch e { fail invalid("steel", e.message) }
  Column {
    layout: Layout { outline, bars: to_points(file.bars), cover: file.cover },
    bar_sizes: file.bar_sizes,
    concrete,
    steel,
    cases: file.loads.map(case => LoadCase {
      name: case.name,
      load: Forces { thrust: case.thrust, mx: case.mx, my: case.my },
      cmx: case.cmx else 1.0,
      cmy: case.cmy else 1.0,
    }),
    member: file.member,
    least_steel: file.least_steel,
  }
}

fn invalid(field: Str, reason: Str) -> InvalidColumn {
  InvalidColumn { message: "\"{field}\": {reason}" }
}

fn describe(problem: OutlineProblem) -> Text {
  match problem {
    :too_few_corners => "at least three corners are needed"
    :repeated_corner(corner) => "corner {corner} repeats the one before it"
    :edges_meet(first, second) => "edges {first} and {second} cross or touch"
  }
}

fn to_points(pairs: [(Position, Position)]) -> List<Point> {
  pairs.map(((x, y)) => Point { x: to_coordinate(x), y: to_coordinate(y) })
}

fn to_coordinate(position: Position) -> Coordinate {
  rounded = Millimeters.from_float(position, :half_even) else panic("a position is in range")
  rounded.units
}

fn to_knots(pairs: [(Strain, Stress)]) -> List<Knot> {
  pairs.map(((strain, stress)) => Knot { strain, stress })
}
