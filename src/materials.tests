import ./samples { bilinear_concrete, is_near, knots, plastic_steel }

test "stress follows straight lines between the knots" {
  concrete = bilinear_concrete()
  expect is_near(concrete.stress(0.0005), 5.0)
  expect is_near(concrete.stress(0.002), 20.0)
  expect is_near(concrete.stress(0.0035), 20.0)
  expect is_near(plastic_steel().stress(0.001), 200.0)
}

test "steel pulls as hard as it pushes, and concrete never pulls" (millionths: u16) {
  strain = F64(millionths) / 1e6
  expect plastic_steel().stress(-strain) == -plastic_steel().stress(strain)
  expect bilinear_concrete().stress(-strain) == 0.0
  expect bilinear_concrete().stress(strain) >= 0.0
}

test "the squash strain is the last one at the peak, unless it's given" {
  falling = knots([(0.0, 0.0), (0.002, 30.0), (0.0038, 25.5)])
  expect bilinear_concrete().squash_strain == 0.0035
  expect Concrete(falling).squash_strain == 0.002
  expect Concrete(falling, 0.003).squash_strain == 0.003
  expect Concrete(falling, each(0.0, 5e-10, -0.001, 0.004)) fails :bad_squash_strain
}

test "a curve that no material has is refused" {
  expect Concrete(knots([(0.0, 0.0)])) fails :too_short
  expect Concrete(knots([(0.001, 0.0), (0.002, 20.0)])) fails :not_from_origin
  expect Concrete(knots([(0.0, 5.0), (0.002, 20.0)])) fails :not_from_origin
  expect Concrete(knots([(0.0, 0.0), (0.002, 20.0), (0.002, 25.0)])) fails :strains_not_rising
  expect Steel(knots([(0.0, 0.0), (0.002, 400.0), (0.001, 500.0)])) fails :strains_not_rising
  expect Concrete(knots([(0.0, 0.0), (5e-10, 20.0)])) fails :strains_not_rising
  expect Concrete(knots([(0.0, 0.0), (0.002, 0.0)])) fails :no_strength
  expect Steel(knots([(0.0, 0.0), (0.002, 400.0), (0.05, 0.0)])) fails :slack_steel
  expect Steel(knots([(0.0, 0.0), (0.002, 0.0), (0.05, 400.0)])) fails :slack_steel
}

test "a curve's falls are its runs of falling stress, and a level stretch isn't one" {
  expect bilinear_concrete().curve.falls == [] and plastic_steel().curve.falls == []
  curve = Curve(knots([(0.0, 0.0), (0.1, 9.0), (0.2, 8.0), (0.3, 5.0), (0.4, 5.0), (0.5, 4.0)]))
  expect curve.falls
    == [Fall { from: 0.1, to: 0.3, loss: 4.0 }, Fall { from: 0.4, to: 0.5, loss: 1.0 }]
  expect curve.fall_between(0.0, 0.1) == 0.0 and curve.fall_between(0.3, 0.4) == 0.0
  expect is_near(curve.fall_between(0.15, 0.0), 0.25)
  expect is_near(curve.fall_between(0.25, 0.475), 0.75)
}
