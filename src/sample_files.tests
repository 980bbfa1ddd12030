// Columns' files for tests. A test starts from one of these, and names the fields that it varies.
import ./column
import ./member { Member }
import ./samples
import ./section { Section }

// Each text is a field's JSON. The defaults are those of examples/column.json.
pub data ColumnFile {
  outline: Text = "[[0, 0], [400, 0], [400, 600], [0, 600]]",
  cover: Int = 40,
  bars: Text =
    "[[56, 56], [200, 56], [344, 56], [344, 300], [344, 544], [200, 544], [56, 544], [56, 300]]",
  sizes: Text = "[16, 20, 25, 32, 40]",
  concrete: Text =
    "[[0, 0], [0.0005, 8.75], [0.001, 15], [0.0015, 18.75], [0.002, 20], [0.0035, 20]]",
  squash_strain: F64? = 0.002,
  steel: Text = "[[0, 0], [0.002175, 435], [0.045, 435]]",
  loads: Text = """
    [\{"name": "gravity", "thrust": 4200, "mx": 90, "my": 60},
     \{"name": "wind north", "thrust": 2400, "mx": 520, "my": 80},
     \{"name": "wind east", "thrust": 1800, "mx": 210, "my": -300},
     \{"name": "uplift", "thrust": -450, "mx": 120}]
    """,
  member: Member? = none,
  least_steel: Text? = none,
}

pub fn ColumnFile.text(self) -> Text {
  var text = """
    \{"outline": {@outline}, "cover": {@cover}, "bars": {@bars}, "bar_sizes": {@sizes},
     "concrete": {@concrete}, "steel": {@steel}, "loads": {@loads}
    """
  if @squash_strain is some(strain) { text.add(", \"squash_strain\": {strain}") }
  if @member is some(member) { text.add(", \"member\": {member_text(member)}") }
  if @least_steel is some(least) { text.add(", \"least_steel\": {least}") }
  text + "}"
}

fn member_text(member: Member) -> Text {
  """
    \{"lengths": [{member.lengths.0}, {member.lengths.1}],
     "eccentricities": [{member.eccentricities.0}, {member.eccentricities.1}],
     "concrete_modulus": {member.concrete_modulus}, "steel_modulus": {member.steel_modulus}}
    """
}

// The section that it has with its first size.
pub fn ColumnFile.section(self) -> Section {
  given = column.parse(@text())
  given.section(given.bar_sizes[0])
}

test "the defaults are the first example" {
  expect column.parse(ColumnFile {}.text()) == column.parse(samples.example)
}

// The section of samples.rectangular_section, whose capacity is worked out by hand in
// capacity.tests.
pub const rectangle = ColumnFile {
  outline: "[[0, 0], [300, 0], [300, 500], [0, 500]]",
  cover: 30,
  bars: "[[50, 50], [250, 50], [250, 450], [50, 450]]",
  sizes: "[20]",
  concrete: "[[0, 0], [0.002, 20], [0.0035, 20]]",
  squash_strain: none,
  steel: "[[0, 0], [0.0025, 500], [0.05, 500]]",
  loads: `[{"thrust": 1}]`,
}

pub const glass_fiber_wall = ColumnFile {
  outline: "[[0, 0], [200, 0], [200, 4500], [0, 4500]]",
  bars: """
    [[60, 60], [60, 790], [60, 1520], [60, 2250], [60, 2980], [60, 3710], [60, 4440],
     [140, 60], [140, 790], [140, 1520], [140, 2250], [140, 2980], [140, 3710], [140, 4440]]
    """,
  sizes: "[10]",
  squash_strain: none,
  steel: "[[0, 0], [0.015, 750]]",
  loads: `[{"name": "uplift", "thrust": -400, "mx": -600}]`,
}

pub const bars_on_one_side = ColumnFile {
  bars: "[[56, 56], [200, 56], [344, 56]]",
  sizes: "[12]",
  loads: `[{"name": "uplift", "thrust": -140, "mx": 34.2}]`,
}

// Hot-rolled steel has a yield plateau.
pub const hot_rolled_ell = ColumnFile {
  outline: "[[0, 0], [1200, 0], [1200, 250], [250, 250], [250, 700], [0, 700]]",
  bars: "[[60, 60], [1140, 60], [1140, 190], [190, 190], [190, 640], [60, 640]]",
  sizes: "[25]",
  steel: "[[0, 0], [0.0021, 420], [0.01, 420], [0.04, 546], [0.1, 588]]",
  loads: `[{"name": "uplift", "thrust": -350, "mx": 50}]`,
}

// Evenly squeezed, it would carry 4,076 kN. It gives way by bending long before that.
pub const central_bars = ColumnFile {
  outline: "[[0, 0], [300, 0], [300, 300], [0, 300]]",
  cover: 30,
  bars: "[[135, 135], [165, 135], [165, 165], [135, 165]]",
  sizes: "[25]",
  concrete: "[[0, 0], [0.002, 30], [0.005, 24]]",
  squash_strain: 0.005,
  steel: "[[0, 0], [0.005, 1000]]",
  loads: `[{"name": "light", "thrust": 1500, "mx": 40}]`,
}

// Its bars yield so abruptly that a float can't place the neutral axis finely enough.
pub fn rigid_rectangle(yield_strain: Str) -> ColumnFile {
  ColumnFile {
    ..rectangle,
    concrete: "[[0, 0], [1, 0.001]]",
    steel: "[[0, 0], [{yield_strain}, 1e6], [1, 1e6]]",
    loads: `[{"thrust": 1000}]`,
  }
}
