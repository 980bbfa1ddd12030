import ./column { LoadCase, Percentage }
import ./samples { bilinear_concrete, finding, is_near, plastic_steel, rectangular_layout }
import ./section { Forces }

// Its four bars pull 1.5708 kN for each mm² of diameter squared, and fit up to 40 mm.
fn tie(bar_sizes: [Diameter], pulls: [Int]) -> Column {
  Column {
    layout: rectangular_layout(),
    bar_sizes: copy bar_sizes,
    concrete: bilinear_concrete(),
    steel: plastic_steel(),
    cases: pulls.map(pull => LoadCase {
      name: "",
      load: Forces { thrust: -F64(pull), mx: 0.0, my: 0.0 },
    }),
  }
}

fn rated(diameter: Diameter, findings: List<Finding>) -> Trial {
  Trial { diameter, outcome: :rated(findings), has_enough_steel: true }
}

test "the lightest size that passes is recommended, wherever it's listed" {
  expect design(tie([32, 16, 25, 20, 25], [628])).recommended == 20
  expect design(tie([32, 16, 25, 20, 25], [629])).recommended == 25
}

test "one failing case rules a size out" {
  expect design(tie([20, 25], [100, 700, 100])).recommended == 25
}

test "a size that's strong enough but lacks cover isn't recommended" {
  result = design(tie([25, 50, 32], [3000]))
  expect result.recommended is none
  expect result.trials[1].outcome is :refused(misfits) and misfits.size == 4
  expect result.nearest_miss() == 32
  expect design(tie([50], [1])).nearest_miss() is none
}

test "the nearest miss is judged by each size's worst case" {
  // The first case is unloaded at every size, so it can't tell them apart.
  expect design(tie([16, 25, 20], [0, 3000, 100])).nearest_miss() == 25
}

test "a case with no balance fails its size, and governs" {
  findings: List<Finding> = [finding(:unloaded), finding(:unbalanced), finding(:unloaded)]
  expect governing_case(findings) == 1
  expect not rated(20, findings).passes()
}

test "buckling is worse than no balance, and ranks by the thrust over the buckling thrust" {
  expect governing_case([finding(:unbalanced), :buckles(1.0), finding(:unbalanced)]) == 1
  expect governing_case([:buckles(1.1), :buckles(1.3), :buckles(1.3), :buckles(1.2)]) == 1

  var trials: List<Trial> = [
    rated(12, [:buckles(1.0), :buckles(1.3)]),
    rated(16, [:buckles(1.1), :buckles(1.2)]),
  ]
  expect Design { trials, lightest_passing: none, recommended: none }.nearest_miss() == 16
  trials.push(rated(20, [finding(:unbalanced), finding(:unloaded)]))
  expect Design { trials, lightest_passing: none, recommended: none }.nearest_miss() == 20
}

// The lightest size that passes, and the one that's recommended.
fn choice(column: Column, least_steel: Percentage) -> (Diameter?, Diameter?) {
  result = design(Column { ..column, least_steel })
  (result.lightest_passing, result.recommended)
}

test "the least steel steps up to the lightest size that has it, before rounding" {
  // 16, 20 and 25 mm bars give 0.5362%, 0.8378% and 1.3090%.
  column = tie([25, 12, 20, 16], [300])
  expect choice(column, each(0.0, 0.536)) == (16, 16)
  expect choice(column, each(0.54, 0.837)) == (16, 20)
  expect choice(column, 0.84) == (16, 25)
  expect choice(column, each(1.31, 100.0)) == (16, none)
}

test "exactly the least steel is enough" {
  column = tie([16, 20], [300])
  expect choice(column, column.steel_percentage(16)) == (16, 16)
}

test "without a least steel, even the finest bars in the largest outline have enough" {
  outline = samples.rectangle(100_000, 100_000)
  column = Column { ..tie([0.001], [0]), layout: layout.Layout { ..rectangular_layout(), outline } }
  expect design(column).recommended == 0.001
}

test "a size with enough steel isn't recommended if its bars don't fit" {
  expect choice(tie([16, 41], [300]), 1.0) == (16, none)
}

test "a size with enough steel is passed over if it fails a case that a lighter one passes" {
  // These bars are all on the side that the load leans away from. With 12, 32 and 50 mm bars, the
  // share is 99.8%, 100.2% and 99.6%, and the steel is 0.23%, 1.61% and 3.93%.
  bars = samples.points([(50, 450), (250, 450), (150, 350)])
  column = Column {
    ..tie([12, 32, 50], []),
    layout: layout.Layout { ..rectangular_layout(), bars, cover: 25 },
    cases: [LoadCase { name: "", load: Forces { thrust: 2700.0, mx: -54.0, my: 0.0 } }],
  }

  expect design(column).trials.map(trial => trial.passes()) == [true, false, true]
  expect choice(column, 1.0) == (12, 50)
  expect choice(Column { ..column, bar_sizes: [12, 32] }, 1.0) == (12, none)
}

table BarSize | diameter: Int {
  small       | 12
  medium      | 20
  large       | 40
  unfit       | 41
}

type Pull = Int where 0 <= it <= 3000
type Pulls = List<Pull> where it.size <= 6

test "a tie's design matches a hand calculation" (sizes: Set<BarSize>, pulls: Pulls) {
  diameters = sizes.keys().map(size => size.diameter)
  result = design(tie(diameters.map(diameter => Diameter(diameter)), pulls))
  enough = diameters.filter(d => d <= 40 and pulls.all(pull => F64(pull) <= 1.570796 * F64(d * d)))
  expect result.recommended == enough.min().map(diameter => Diameter(diameter))

  for i, diameter in diameters {
    :rated(findings) = result.trials[i].outcome else continue
    for case, pull in pulls {
      expected = F64(pull) / (1.5707963268 * F64(diameter * diameter))
      expect findings[case].governing()?.rating.share() is some(share) and is_near(share, expected)
    }
  }
}

type Hundredths = Int where 0 <= it <= 400

test "the least steel changes only the choice of size" (
  sizes: Set<BarSize>,
  pulls: Pulls,
  least: Hundredths,
) {
  column = tie(sizes.keys().map(size => Diameter(size.diameter)), pulls)
  plain = design(column)
  result = design(Column { ..column, least_steel: F64(least) / 100.0 })
  expect result.trials.map(trial => trial.outcome) == plain.trials.map(trial => trial.outcome)
  expect result.lightest_passing == plain.recommended

  // The four bars give 0.20944 hundredths of a percent for each mm² of diameter squared.
  enough = sizes.keys().map(size => size.diameter).filter(d => {
    carries = d <= 40 and pulls.all(pull => F64(pull) <= 1.570796 * F64(d * d))
    carries and 0.20944 * F64(d * d) >= F64(least)
  })

  expect result.recommended == enough.min().map(diameter => Diameter(diameter))
}
