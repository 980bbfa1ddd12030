import ./samples { bilinear_concrete, is_near, knots }

test "a circle within one straight part of the curve, by hand" {
  (stress, moment) = mean_over_circle(bilinear_concrete(), 0.001, 0.0004)
  expect is_near(stress, 10.0) and is_near(moment, 4.0 / 4.0)
}

test "even strain at a knot gives the knot's stress" {
  (stress, moment) = mean_over_circle(bilinear_concrete(), 0.002, each(0.0, 1e-300, 3e-19, 1e-18))
  expect is_near(stress, 20.0) and is_near(moment, 0.0)
}

test "a stress block that ends at the center loads a half circle" {
  block = Concrete(knots([(0.0, 0.0), (0.000999999, 0.0), (0.001000001, 30.0), (0.003, 30.0)]))
  (stress, moment) = mean_over_circle(block, 0.001, each(0.0005, 0.001, 0.002))
  expect is_near(stress, 15.0) and is_near(moment, 15.0 * 4.0 / (3.0 * pi))
}

test "the bands agree with a sum over thin strips" (a: i8, b: u8) {
  concrete = Concrete(knots([(0.0, 0.0), (0.001, 22.0), (0.002, 30.0), (0.0038, 5.0)]))
  (center, spread) = (F64(a) * 3e-5, F64(b) * 1e-5)
  var total = vec2(0.0, 0.0)
  for strip in -2000..2000 {
    offset = (F64(strip) + 0.5) / 2000.0
    area = 2.0 * (1.0 - offset * offset).sqrt() / 2000.0
    total += vec2(1.0, offset).scale(area * concrete.stress(center + spread * offset))
  }

  (stress, moment) = mean_over_circle(concrete, center, spread)
  expect is_near(stress, total.x / pi, 1e-4) and is_near(moment, total.y / pi, 1e-4)
}
