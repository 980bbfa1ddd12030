// The stress-strain curves of concrete and steel. Compression is positive, and stress is in MPa.
import ./runs { Run, find_runs }

// The upper limits are far above any material's, and catch a curve given in per mille or in Pa.
pub type Strain = F64 where 0.0 <= it <= 1.0, "a strain must be from 0 to 1"
pub type Stress = F64 where 0.0 <= it <= 1e6, "a stress must be from 0 to 1,000,000 MPa"

pub data Knot { strain: Strain, stress: Stress }

// The strains between which a curve's stress keeps falling, and the stress that it loses.
pub data Fall { from: F64, to: F64, loss: F64 }

// The part of it that's between two strains, which mustn't both be to one side of it.
pub fn Fall.part_between(self, least: F64, greatest: F64) -> F64 {
  (min(greatest, @to) - max(least, @from)) / (@to - @from)
}

// Straight lines that join the knots, from the origin up to the strain at which the material fails.
pub type Curve {
  pub readonly knots: List<Knot>,
  pub readonly falls: List<Fall>,
  pub readonly greatest_stress: F64,
  runs: List<List<Run>>,
} where knots.size >= 2
  claim @knots[0].strain == 0.0 and @knots[0].stress == 0.0
  claim every i in 1..@knots.size { @knots[i].strain - @knots[i - 1].strain >= 1e-9 }

pub table CurveProblem | message: Str {
  too_short            | "a curve needs at least two points"
  not_from_origin      | "a curve must start at [0, 0]"
  strains_not_rising   | "each strain must be at least 1e-9 more than the one before it"
  no_strength          | "some stress must be above 0"
  slack_steel          | "each stress after the first must be above 0"
  bad_squash_strain    | "squash_strain must be at least 1e-9, and at most the curve's last strain"
}

const least_strain_step = 1e-9

// Runs change the rounding, which can break a tie another way. So only a curve that needs them has
// them: one with this many falls of any size, under which each load takes many steps.
const falls_for_runs = 16

fn Curve.new(knots: [Knot]) -> Curve {
  if knots.size < 2 { fail CurveProblem.too_short }
  if knots[0].strain != 0.0 or knots[0].stress != 0.0 { fail CurveProblem.not_from_origin }
  for i in 1..knots.size {
    step = knots[i].strain - knots[i - 1].strain
    if step < least_strain_step { fail CurveProblem.strains_not_rising }
  }

  falls = find_falls(knots)
  Curve {
    knots: copy knots,
    falls,
    greatest_stress: knots.map(knot => knot.stress).max() else panic("a curve has knots"),
    runs: if falls.size >= falls_for_runs { find_runs(knots) } else { [] },
  }
}

// The longest run that starts at a knot, and ends below a strain.
pub fn Curve.run_below(self, start: Size, strain: F64) -> Run? {
  runs = try @runs.get(start)
  runs.first_where(run => @knots[run.end].strain < strain)
}

fn find_falls(knots: [Knot]) -> List<Fall> {
  var falls = List<Fall>(), top = 0.0
  for i in 1..knots.size {
    (low, high) = (knots[i - 1], knots[i])
    if high.stress >= low.stress { continue }
    if edit falls.last() is some(fall) and fall.to == low.strain {
      (fall.to, fall.loss) = (high.strain, top - high.stress)
    } else {
      falls.push(Fall { from: low.strain, to: high.strain, loss: low.stress - high.stress })
      top = low.stress
    }
  }

  falls
}

// The falls that are at least partly between two strains.
pub fn Curve.falls_within(self, least: F64, greatest: F64) -> [Fall] {
  later = @falls[@falls.partition_point(fall => fall.to <= least)..]
  later[..later.partition_point(fall => fall.from < greatest)]
}

// The greatest part of any one fall that's between two strains, from 0 to 1.
pub fn Curve.fall_between(self, a: F64, b: F64) -> F64 {
  (low, high) = (min(a, b), max(a, b))
  var greatest = 0.0
  for fall in @falls_within(low, high) { greatest = max(greatest, fall.part_between(low, high)) }
  greatest
}

pub fn Curve.last_strain(self) -> F64 {
  claim 0.9e-9 <= result <= 1.0

  @knots[@knots.size - 1].strain
}

// Rounding can put a strain a hair past the last knot, where the curve is taken to be level.
fn Curve.stress(self, strain: F64) -> F64 {
  claim result >= 0.0

  above = @knots.partition_point(knot => knot.strain < strain)
  if above == 0 { return 0.0 }
  low = @knots[above - 1]
  high = @knots.get(above) else return low.stress
  part = (strain - low.strain) / (high.strain - low.strain)
  (1.0 - part) * low.stress + part * high.stress
}

// `squash_strain` limits a section that's squeezed evenly all over.
pub type Concrete { pub readonly curve: Curve, pub readonly squash_strain: F64 }

// Without a `squash_strain`, it's the last strain at which the stress is at its peak.
pub fn Concrete.new(knots: [Knot], squash_strain: F64? = none) -> Concrete {
  curve = Curve(knots)
  var peak = curve.knots[0]
  for knot in knots {
    if knot.stress >= peak.stress { peak = knot }
  }

  if peak.stress == 0.0 { fail CurveProblem.no_strength }
  squash = squash_strain else peak.strain
  if not (least_strain_step <= squash <= curve.last_strain()) {
    fail CurveProblem.bad_squash_strain
  }

  Concrete { curve, squash_strain: squash }
}

pub fn Concrete.stress(self, strain: F64) -> F64 {
  // Stretched concrete carries nothing, and squeezed concrete never pulls.
  claim if strain <= 0.0 { result == 0.0 }
  claim result >= 0.0

  if strain <= 0.0 { 0.0 } else { @curve.stress(strain) }
}

// Steel follows the same curve in tension as in compression.
pub type Steel { pub readonly curve: Curve }

pub fn Steel.new(knots: [Knot]) -> Steel {
  curve = Curve(knots)
  if curve.knots[1..].any(knot => knot.stress == 0.0) { fail CurveProblem.slack_steel }
  Steel { curve }
}

pub fn Steel.stress(self, strain: F64) -> F64 {
  if strain < 0.0 { -@curve.stress(-strain) } else { @curve.stress(strain) }
}
