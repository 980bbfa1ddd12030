// Tries each listed bar size on every load case, and picks the lightest that passes and has enough
// steel.
import parallel
import ./checks { Finding, assess, passes_every_check }
import ./column { Column }
import ./layout { Diameter, Misfit }

// A size that's rated has a finding for each of the column's load cases, in their order.
pub type Outcome = refused(List<Misfit>) | rated(List<Finding>)
pub data Trial { diameter: Diameter, outcome: Outcome, has_enough_steel: Bool }

// There's a trial for each listed size, in the list's order. `lightest_passing` is the size that
// would be recommended if there were no least steel.
pub data Design { trials: List<Trial>, lightest_passing: Diameter?, recommended: Diameter? }

spec fn all_bars_fit(column: Column, diameter: Diameter) -> Bool {
  every index in 0..column.layout.bars.size { column.layout.fits(index, diameter) }
}

spec fn fits_and_passes(column: Column, diameter: Diameter) -> Bool {
  opaque

  all_bars_fit(column, diameter)
    and every case in column.cases { passes_every_check(column.reinforced(diameter), case) }
}

pub fn Trial.passes(self) -> Bool {
  @outcome is :rated(findings) and findings.all(finding => finding.passes())
}

pub fn Trial.is_adequate(self) -> Bool { @passes() and @has_enough_steel }

fn try_size(column: Column, diameter: Diameter) -> Trial {
  claim result.diameter == diameter
  claim (result.outcome is :rated(_)) == all_bars_fit(column, diameter)
  claim if result.outcome is :refused(misfits) { misfits == column.layout.misfits(diameter) }

  claim result.passes() == fits_and_passes(column, diameter)
  claim result.has_enough_steel == (column.steel_percentage(diameter) >= column.least_steel)

  // The results keep the load cases in their order.
  claim if result.outcome is :rated(findings) {
    findings.size == column.cases.size and every i, case in column.cases {
      identical(findings[i], assess(column.reinforced(diameter), case))
    }
  }

  has_enough_steel = column.steel_percentage(diameter) >= column.least_steel
  misfits = column.layout.misfits(diameter)
  if not misfits.is_empty() {
    return Trial { diameter, outcome: :refused(misfits), has_enough_steel }
  }

  reinforced = column.reinforced(diameter)
  findings = parallel.map(column.cases, case => assess(reinforced, case))
  Trial { diameter, outcome: :rated(findings), has_enough_steel }
}

// The least steel changes no share, and refuses no bar.
pub proof fn least_steel_changes_no_outcome(column: Column, diameter: Diameter) {
  claim if try_size(column, diameter) returns given {
    if try_size(Column { ..column, least_steel: 0.0 }, diameter) returns plain {
      identical(given.outcome, plain.outcome)
    }
  }
}

// More steel can move the section's center of strength and so make a case worse. That's why every
// size is tried, why the list needn't be in order, and why a size that's stepped up to for its
// steel has to pass too.
pub fn design(column: Column) -> Design {
  claim result.trials.size == column.bar_sizes.size
  claim every i, size in column.bar_sizes { identical(result.trials[i], try_size(column, size)) }

  // The recommended size is listed, its bars fit, and it passes every check of every load case.
  claim if result.recommended is some(size) {
    column.bar_sizes.has(size) and fits_and_passes(column, size)
  }

  // It never has less than the least steel.
  claim if result.recommended is some(size) { column.steel_percentage(size) >= column.least_steel }

  // If any size would do, the recommended one is no heavier.
  claim every size in column.bar_sizes {
    if fits_and_passes(column, size) and column.steel_percentage(size) >= column.least_steel {
      result.recommended is some(recommended) and recommended <= size
    }
  }

  // The size that's stepped up from is the lightest that fits and passes, whatever its steel.
  claim if result.lightest_passing is some(size) {
    column.bar_sizes.has(size) and fits_and_passes(column, size)
  }

  claim every size in column.bar_sizes {
    if fits_and_passes(column, size) {
      result.lightest_passing is some(lightest) and lightest <= size
    }
  }

  // There's no step from a size that has enough steel, or where no size passes.
  claim match result.lightest_passing {
    some(size) => if column.steel_percentage(size) >= column.least_steel {
      result.recommended == size
    }
    none => result.recommended is none
  }

  trials = column.bar_sizes.map(size => try_size(column, size))
  passing = trials.filter_map(trial => if trial.passes() { trial.diameter } else { none })
  adequate = trials.filter_map(trial => if trial.is_adequate() { trial.diameter } else { none })
  Design { trials, lightest_passing: passing.min(), recommended: adequate.min() }
}

// The position of the worst case, or of the first of several that are as bad.
pub fn governing_case(findings: [Finding]) -> Size {
  findings.find_max_by(finding => finding.severity()) else panic("a column has a load case")
}

// The size that comes nearest to passing, of those whose bars fit.
pub fn Design.nearest_miss(self) -> Diameter? {
  worst_cases = @trials.filter_map(trial => match trial.outcome {
    :rated(findings) => some((trial.diameter, findings[governing_case(findings)].severity()))
    :refused(_) => none
  })

  worst_cases.min_by(((_, severity)) => severity)?.0
}

pub fn Design.size_to_show(self) -> Diameter? {
  @recommended else @lightest_passing else @nearest_miss()
}
