// Finds where a function of one number crosses zero.

data Sample { x: F64, value: F64 }

// Returns an x between `low` and `high` at which `f` is within `tolerance` of 0, or else jumps
// across it. `f` must be negative at `low` and positive at `high`, where it isn't called, and the
// search is quickest if its values are about -1 and 1 there. The last call of `f` is at the result.
//
// This is Chandrupatla's method. It keeps the crossing between two samples, so level stretches and
// kinks can't throw it off, and it interpolates only where the function looks smooth.
pub fn find_root(low: F64, high: F64, guess: F64, tolerance: F64, f: fn(F64) -> F64) -> F64 {
  require low < guess < high

  var newest = Sample { x: low, value: -1.0 }, opposite = Sample { x: high, value: 1.0 }
  var part = (guess - low) / (high - low)
  loop {
    x = newest.x + part * (opposite.x - newest.x)
    sample = Sample { x, value: f(x) }
    if sample.value.abs() <= tolerance { return x }

    var dropped = newest
    if (sample.value < 0.0) != (newest.value < 0.0) { (dropped, opposite) = (opposite, newest) }
    newest = sample

    // Each step moves at least a little, so that the loop ends.
    least_part = F64.epsilon() * (high.abs() + low.abs()) / (opposite.x - newest.x).abs()
    if not (least_part < 0.5) { return x }
    part = next_part(newest, opposite, dropped).clamp(least_part, 1.0 - least_part)
  }
}

// How far from `a` towards `b` to look next: by an inverse quadratic through the three samples if
// that's monotonic, and otherwise halfway.
fn next_part(a: Sample, b: Sample, c: Sample) -> F64 {
  run = (a.x - b.x) / (c.x - b.x)
  rise = (a.value - b.value) / (c.value - b.value)
  if not (rise * rise < run and (1.0 - rise) * (1.0 - rise) < 1.0 - run) { return 0.5 }

  weight_of_b = a.value / (b.value - a.value) * c.value / (b.value - c.value)
  weight_of_c = a.value / (c.value - a.value) * b.value / (c.value - b.value)
  weight_of_b + weight_of_c * (c.x - a.x) / (b.x - a.x)
}

test "a smooth function's root takes few steps" {
  var steps = 0
  root = find_root(0.0, 2.0, 1.0, 1e-12, x => {
    steps += 1
    x * x - 2.0
  })

  expect (root - F64(2).sqrt()).abs() < 1e-12 and steps <= 10
}

test "a narrow ramp between two level stretches is found" {
  root = find_root(-1.0, 1.0, 0.0, 1e-6, x => ((x - 0.3) * 1e7).clamp(-1.0, 0.001))
  expect (root - 0.3).abs() < 1e-12
}

test "the search ends at a jump, or when there's no root" {
  expect (find_root(0.0, 1.0, 0.5, 0.0, x => if x < 0.7 { -1.0 } else { 1.0 }) - 0.7).abs() < 1e-14
  expect find_root(0.0, 1.0, 0.5, 0.0, _ => 1.0) < 1e-14
}
