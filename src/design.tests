import ./column { LoadCase }
import ./samples { bilinear_concrete, finding, is_near, plastic_steel, rectangular_layout }
import ./section { Forces }

// Its four bars pull 1.5708 kN for each mm² of diameter squared, and fit up to 40 mm.
fn tie(bar_sizes: [Diameter], pulls: [Int]) -> Column {
  Column {
    layout: rectangular_layout(),
    bar_sizes: copy bar_sizes,
    concrete: bilinear_concrete(),
    steel: plastic_steel(),
    cases: pulls.map(pull => LoadCase {
      name: "",
      load: Forces { thrust: -F64(pull), mx: 0.0, my: 0.0 },
    }),
  }
}

test "the lightest size that passes is recommended, wherever it's listed" {
  expect design(tie([32, 16, 25, 20, 25], [628])).recommended == 20
  expect design(tie([32, 16, 25, 20, 25], [629])).recommended == 25
}

test "one failing case rules a size out" {
  expect design(tie([20, 25], [100, 700, 100])).recommended == 25
}

test "a size that's strong enough but lacks cover isn't recommended" {
  result = design(tie([25, 50, 32], [3000]))
  expect result.recommended is none
  expect result.trials[1].outcome is :refused(misfits) and misfits.size == 4
  expect result.nearest_miss() == 32
  expect design(tie([50], [1])).nearest_miss() is none
}

test "the nearest miss is judged by each size's worst case" {
  // The first case is unloaded at every size, so it can't tell them apart.
  expect design(tie([16, 25, 20], [0, 3000, 100])).nearest_miss() == 25
}

test "a case with no balance fails its size, and governs" {
  findings: List<Finding> = [finding(:unloaded), finding(:unbalanced), finding(:unloaded)]
  expect governing_case(findings) == 1
  expect not Trial { diameter: 20, outcome: :rated(findings) }.passes()
}

test "buckling is worse than no balance, and ranks by the thrust over the buckling thrust" {
  expect governing_case([finding(:unbalanced), :buckles(1.0), finding(:unbalanced)]) == 1
  expect governing_case([:buckles(1.1), :buckles(1.3), :buckles(1.3), :buckles(1.2)]) == 1

  var trials: List<Trial> = [
    Trial { diameter: 12, outcome: :rated([:buckles(1.0), :buckles(1.3)]) },
    Trial { diameter: 16, outcome: :rated([:buckles(1.1), :buckles(1.2)]) },
  ]
  expect Design { trials, recommended: none }.nearest_miss() == 16
  trials.push(Trial { diameter: 20, outcome: :rated([finding(:unbalanced), finding(:unloaded)]) })
  expect Design { trials, recommended: none }.nearest_miss() == 20
}

table BarSize | diameter: Int {
  small       | 12
  medium      | 20
  large       | 40
  unfit       | 41
}

type Pull = Int where 0 <= it <= 3000
type Pulls = List<Pull> where it.size <= 6

test "a tie's design matches a hand calculation" (sizes: Set<BarSize>, pulls: Pulls) {
  diameters = sizes.keys().map(size => size.diameter)
  result = design(tie(diameters.map(diameter => Diameter(diameter)), pulls))
  enough = diameters.filter(d => d <= 40 and pulls.all(pull => F64(pull) <= 1.570796 * F64(d * d)))
  expect result.recommended == enough.min().map(diameter => Diameter(diameter))

  for i, diameter in diameters {
    :rated(findings) = result.trials[i].outcome else continue
    for case, pull in pulls {
      expected = F64(pull) / (1.5707963268 * F64(diameter * diameter))
      expect findings[case].governing()?.rating.share() is some(share) and is_near(share, expected)
    }
  }
}
