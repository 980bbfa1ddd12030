// Gives a load case each of its checks, and finds the one that governs.
import ./capacity { Rating, rate }
import ./column { LoadCase }
import ./member { Length, Strut }
import ./section { Forces, Section }

pub table Check | label: Str {
  end           | "end"
  middle        | "middle"
  min_plus_mx   | "min +Mx"
  min_minus_mx  | "min -Mx"
  min_plus_my   | "min +My"
  min_minus_my  | "min -My"
}

// `load` is the check's design load.
pub data Checked { check: Check, load: Forces, rating: Rating }

// A case that buckles has its thrust divided by the buckling thrust. Any other has the check that
// governs.
pub type Finding = buckles(ratio: F64) | checked(Checked)

pub fn Finding.governing(self) -> Checked? {
  if self is :checked(governing) { governing } else { none }
}

pub fn Finding.passes(self) -> Bool { self is :checked(governing) and governing.rating.passes() }

// Without a strut, a case gets only `end`.
pub fn assess(section: Section, strut: Strut?, case: LoadCase) -> Finding {
  thrust = case.load.thrust
  if strut?.buckling_ratio(thrust) is some(ratio) { return :buckles(ratio) }
  var governing = Checked { check: :end, load: case.load, rating: rate(section, case.load) }
  if strut is some(column) and thrust > 0.0 {
    for (check, mx, my) in starting_moments(column, case) {
      load = column.bow(thrust, mx, my)
      rating = rate(section, load)
      if takes_over(rating, governing.rating) { governing = Checked { check, load, rating } }
    }
  }

  :checked(governing)
}

// The checks at mid-height that apply, in order, each with the Mx and My that it bows from.
fn starting_moments(strut: Strut, case: LoadCase) -> List<(Check, F64, F64)> {
  (mx, my) = (case.cmx * case.load.mx, case.cmy * case.load.my)
  var starts: List<(Check, F64, F64)> = [(:middle, mx, my)]
  if least_moment(case.load.thrust, strut.member.eccentricities.0, mx) is some(least) {
    starts.append([(:min_plus_mx, least, my), (:min_minus_mx, -least, my)])
  }

  if least_moment(case.load.thrust, strut.member.eccentricities.1, my) is some(least) {
    starts.append([(:min_plus_my, mx, least), (:min_minus_my, mx, -least)])
  }

  starts
}

// The thrust times the eccentricity, if that exceeds the size of `moment`. Products that are equal
// on paper, such as 2850 × 0.02 and 0.57 × 100, can differ in a float's last digits.
fn least_moment(thrust: F64, eccentricity: Length, moment: F64) -> F64? {
  least = thrust * eccentricity / 1e3
  if least > moment.abs() * (1.0 + 1e-14) { least } else { none }
}

// Checks that mirror each other differ by the searches' rounding, which mustn't choose the label.
fn takes_over(later: Rating, earlier: Rating) -> Bool {
  if later.passes() != earlier.passes() { return earlier.passes() }
  height(later) > height(earlier) * 1.00001
}

// No balance is higher than any share.
fn height(rating: Rating) -> F64 { rating.share() else F64.infinity() }

// A key that puts worse findings later. Buckling is worse than any share, or no balance.
pub fn Finding.severity(self) -> (Bool, F64) {
  match self {
    :checked(governing) => (false, height(governing.rating))
    :buckles(ratio) => (true, ratio)
  }
}
