// Sums up runs of a long curve's straight parts beforehand, so that an edge which passes hundreds
// of knots can be integrated a run at a time. Nothing is approximated.
import vectors { Vec3, vec3 }
import ./materials { Knot }

// It ends at the knot that's numbered `end`. With t going from 0 to 1 along its strains, `moments`
// are the means of the stress times 1, t and t².
pub data Run { end: Size, moments: Vec3<F64> }

// Each length's runs are end to end from the first knot, so any stretch takes only a few of each.
const run_lengths = [1024, 256, 64, 16, 4]

// The runs that start at each knot, longest first.
pub fn find_runs(knots: [Knot]) -> List<List<Run>> {
  List.filled_by(knots.size, start => run_lengths.filter_map(length => {
    end = start + length
    if start % length != 0 or end >= knots.size { return none }
    Run { end, moments: moments_of(knots[start..=end]) }
  }))
}

// Simpson's rule is exact for each straight part.
fn moments_of(knots: [Knot]) -> Vec3<F64> {
  (first, span) = (knots[0].strain, knots[knots.size - 1].strain - knots[0].strain)
  var total = vec3(0.0, 0.0, 0.0)
  for i in 1..knots.size {
    (low, high) = (knots[i - 1], knots[i])
    (from, to) = ((low.strain - first) / span, (high.strain - first) / span)
    ends = powers(from).scale(low.stress) + powers(to).scale(high.stress)
    middle = powers((from + to) / 2.0).scale((low.stress + high.stress) / 2.0)
    total += (ends + middle.scale(4.0)).scale((to - from) / 6.0)
  }

  total
}

fn powers(t: F64) -> Vec3<F64> { vec3(1.0, t, t * t) }
