// Gives a load case each of its checks, and finds the one that governs.
import ./capacity { Rating, rate }
import ./column { LoadCase }
import ./member { Length, Reinforced, Strut }
import ./section { Forces, Section }

pub table Check | label: Str {
  end           | "end"
  middle        | "middle"
  min_plus_mx   | "min +Mx"
  min_minus_mx  | "min -Mx"
  min_plus_my   | "min +My"
  min_minus_my  | "min -My"
}

// `load` is the check's design load.
pub data Checked { check: Check, load: Forces, rating: Rating }

// A case that buckles has its thrust divided by the buckling thrust. Any other has the check that
// governs.
pub type Finding = buckles(ratio: F64) | checked(Checked)

pub fn Finding.governing(self) -> Checked? {
  if self is :checked(governing) { governing } else { none }
}

pub fn Finding.passes(self) -> Bool { self is :checked(governing) and governing.rating.passes() }

spec fn passes_bowed(section: Section, strut: Strut, thrust: F64, mx: F64, my: F64) -> Bool {
  rate(section, strut.bow(thrust, mx, my)).passes()
}

// The rule for a case: it passes as it's given, it doesn't buckle, and under a thrust it passes
// each check at mid-height that applies.
pub spec fn passes_every_check(reinforced: Reinforced, case: LoadCase) -> Bool {
  section = reinforced.section
  if not rate(section, case.load).passes() { return false }
  strut = reinforced.strut else return true
  thrust = case.load.thrust
  if strut.buckling_ratio(thrust) is not none { return false }
  if not (thrust > 0.0) { return true }

  (mx, my) = (case.cmx * case.load.mx, case.cmy * case.load.my)
  least_mx = thrust * strut.member.eccentricities.0 / 1e3
  least_my = thrust * strut.member.eccentricities.1 / 1e3
  passes_bowed(section, strut, thrust, mx, my)
    and (not (least_mx > mx.abs() * (1.0 + 1e-14))
      or (passes_bowed(section, strut, thrust, least_mx, my)
        and passes_bowed(section, strut, thrust, -least_mx, my)))
    and (not (least_my > my.abs() * (1.0 + 1e-14))
      or (passes_bowed(section, strut, thrust, mx, least_my)
        and passes_bowed(section, strut, thrust, mx, -least_my)))
}

// Without a strut, a case gets only `end`.
pub fn assess(reinforced: Reinforced, case: LoadCase) -> Finding {
  claim result.passes() == passes_every_check(reinforced, case)

  // What's reported is the rating of the design load that's reported, at the case's own thrust.
  claim if result is :checked(found) {
    identical(found.rating, rate(reinforced.section, found.load))
      and identical(found.load.thrust, case.load.thrust)
  }

  claim if reinforced.strut is none {
    result is :checked(found) and identical(found.load, case.load)
  }

  // A member never makes a failing case pass, or lowers its share.
  claim if result.passes() { rate(reinforced.section, case.load).passes() }
  claim if result is :checked(found) {
    height(found.rating) >= height(rate(reinforced.section, case.load))
  }

  // A case at or above the buckling thrust buckles.
  claim if reinforced.strut?.buckling_thrust is some(buckling) and case.load.thrust > 0.0 {
    case.load.thrust < buckling or result is :buckles(_)
  }

  section = reinforced.section
  thrust = case.load.thrust
  if reinforced.strut?.buckling_ratio(thrust) is some(ratio) { return :buckles(ratio) }
  var governing = checked(section, :end, case.load)
  if reinforced.strut is some(strut) and thrust > 0.0 {
    spec at_end = governing
    starts = starting_moments(strut, case)
    for done, (check, mx, my) in starts {
      // What governs is always a rated design load, at the case's own thrust.
      invariant is_rated(section, governing) and identical(governing.load.thrust, thrust)

      // The end's check comes first, and none that's lower takes over.
      invariant height(governing.rating) >= height(at_end.rating)
      invariant governing.rating.passes()
        == (at_end.rating.passes() and every start in starts[..done] {
          passes_bowed(section, strut, thrust, start.1, start.2)
        })

      later = checked(section, check, strut.bow(thrust, mx, my))
      if takes_over(later.rating, governing.rating) { governing = later }
    }
  }

  :checked(governing)
}

// Whether a rating passes just when it's no higher than 100%.
spec fn is_consistent(rating: Rating) -> Bool {
  if rating.passes() { 0.0 <= height(rating) <= 1.0 } else { height(rating) > 1.0 }
}

spec fn is_rated(section: Section, found: Checked) -> Bool {
  identical(found.rating, rate(section, found.load)) and is_consistent(found.rating)
}

fn checked(section: Section, check: Check, load: Forces) -> Checked {
  claim is_rated(section, result) and identical(result.load, load)

  Checked { check, load, rating: rate(section, load) }
}

// The checks at mid-height that apply, in order, each with the Mx and My that it bows from.
fn starting_moments(strut: Strut, case: LoadCase) -> List<(Check, F64, F64)> {
  (mx, my) = (case.cmx * case.load.mx, case.cmy * case.load.my)
  var starts: List<(Check, F64, F64)> = [(:middle, mx, my)]
  if least_moment(case.load.thrust, strut.member.eccentricities.0, mx) is some(least) {
    starts.append([(:min_plus_mx, least, my), (:min_minus_mx, -least, my)])
  }

  if least_moment(case.load.thrust, strut.member.eccentricities.1, my) is some(least) {
    starts.append([(:min_plus_my, mx, least), (:min_minus_my, mx, -least)])
  }

  starts
}

// The thrust times the eccentricity, if that exceeds the size of `moment`. Products that are equal
// on paper, such as 2850 × 0.02 and 0.57 × 100, can differ in a float's last digits.
fn least_moment(thrust: F64, eccentricity: Length, moment: F64) -> F64? {
  least = thrust * eccentricity / 1e3
  if least > moment.abs() * (1.0 + 1e-14) { least } else { none }
}

// Checks that mirror each other differ by the searches' rounding, which mustn't choose the label.
fn takes_over(later: Rating, earlier: Rating) -> Bool {
  claim if result and is_consistent(later) and is_consistent(earlier) {
    height(later) >= height(earlier)
  }

  if later.passes() != earlier.passes() { return earlier.passes() }
  height(later) > height(earlier) * 1.00001
}

// No balance is higher than any share.
fn height(rating: Rating) -> F64 { rating.share() else F64.infinity() }

// A key that puts worse findings later. Buckling is worse than any share, or no balance.
pub fn Finding.severity(self) -> (Bool, F64) {
  match self {
    :checked(governing) => (false, height(governing.rating))
    :buckles(ratio) => (true, ratio)
  }
}
