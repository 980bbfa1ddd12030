// Tries each listed bar size on every load case, and picks the lightest that passes.
import parallel
import ./capacity { Rating, rate }
import ./column { Column }
import ./layout { Diameter, Misfit }

// A size that's rated has a rating for each of the column's load cases, in their order.
pub type Outcome = refused(List<Misfit>) | rated(List<Rating>)
pub data Trial { diameter: Diameter, outcome: Outcome }

// There's a trial for each listed size, in the list's order.
pub data Design { trials: List<Trial>, recommended: Diameter? }

spec fn all_bars_fit(column: Column, diameter: Diameter) -> Bool {
  every index in 0..column.layout.bars.size { column.layout.fits(index, diameter) }
}

pub fn Trial.passes(self) -> Bool {
  @outcome is :rated(ratings) and ratings.all(rating => rating.passes())
}

fn try_size(column: Column, diameter: Diameter) -> Trial {
  claim result.diameter == diameter
  claim (result.outcome is :rated(_)) == all_bars_fit(column, diameter)
  claim if result.outcome is :refused(misfits) { misfits == column.layout.misfits(diameter) }

  // The results keep the load cases in their order.
  claim if result.outcome is :rated(ratings) {
    ratings.size == column.cases.size and every i, case in column.cases {
      identical(ratings[i], rate(column.section(diameter), case.load))
    }
  }

  misfits = column.layout.misfits(diameter)
  if not misfits.is_empty() { return Trial { diameter, outcome: :refused(misfits) } }
  section = column.section(diameter)
  Trial { diameter, outcome: :rated(parallel.map(column.cases, case => rate(section, case.load))) }
}

// More steel can move the section's center of strength and so make a case worse. That's why every
// size is tried, and why the list needn't be in order.
pub fn design(column: Column) -> Design {
  claim result.trials.size == column.bar_sizes.size
  claim every i, size in column.bar_sizes { identical(result.trials[i], try_size(column, size)) }

  // The recommended size is listed, its bars fit, and it passes every load case.
  claim if result.recommended is some(size) {
    column.bar_sizes.has(size)
      and all_bars_fit(column, size)
      and every case in column.cases { rate(column.section(size), case.load).passes() }
  }

  // If any size would do, the recommended one is no heavier.
  claim every size in column.bar_sizes {
    if all_bars_fit(column, size)
        and every case in column.cases { rate(column.section(size), case.load).passes() } {
      result.recommended is some(recommended) and recommended <= size
    }
  }

  trials = column.bar_sizes.map(size => try_size(column, size))
  passing = trials.filter_map(trial => if trial.passes() { trial.diameter } else { none })
  Design { trials, recommended: passing.min() }
}

// The position of the case that uses the most capacity. One with no balance counts as the worst.
pub fn governing_case(ratings: [Rating]) -> Size {
  ratings.find_max_by(severity) else panic("a column has a load case")
}

fn severity(rating: Rating) -> F64 { rating.share() else F64.infinity() }

// The size that comes nearest to passing, of those whose bars fit.
pub fn Design.nearest_miss(self) -> Diameter? {
  worst_shares = @trials.filter_map(trial => match trial.outcome {
    :rated(ratings) => some((trial.diameter, severity(ratings[governing_case(ratings)])))
    :refused(_) => none
  })

  worst_shares.min_by(((_, share)) => share)?.0
}
