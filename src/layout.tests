import ./samples { ell, points, rectangle }

fn square_with(bars: [(Int, Int)]) -> Layout {
  Layout { outline: rectangle(400, 400), bars: points(bars), cover: 40 }
}

test "the cover may be two micrometers short, and no more" {
  layout = square_with([(200, 200), (50, 200), (200, 350)])
  expect layout.misfits(20) == []
  expect layout.misfits(20.004) == []
  expect layout.misfits(20.005)
    == [Misfit { bar: 2, fault: :lacks_cover(4) }, Misfit { bar: 3, fault: :lacks_cover(3) }]
}

test "the allowance is the same on a sloping edge" {
  // The bar is 50 mm from the hypotenuse, 3x + 4y = 2400.
  outline = Outline(points([(0, 0), (800, 0), (0, 600)]))
  layout = Layout { outline, bars: points([(370, 260)]), cover: 40 }
  expect layout.misfits(20) == []
  expect layout.misfits(20.004) == []
  expect layout.misfits(20.005) == [Misfit { bar: 1, fault: :lacks_cover(2) }]
}

test "at an inside corner, cover is measured to the corner and not to the edges' lines" {
  layout = Layout { outline: ell(), bars: points([(170, 160), (100, 200)]), cover: 40 }
  expect layout.misfits(20) == []
  expect layout.misfits(20.004) == []
  expect layout.misfits(20.005) == [Misfit { bar: 1, fault: :lacks_cover(3) }]
}

test "bars may touch, and both of an overlapping pair are named" {
  layout = square_with([(100, 100), (300, 300), (112, 116)])
  expect layout.misfits(20) == []
  expect layout.misfits(20.002) == []
  expect layout.misfits(20.003)
    == [Misfit { bar: 1, fault: :overlaps(3) }, Misfit { bar: 3, fault: :overlaps(1) }]
  expect square_with([(100, 100), (100, 100)]).misfits(0.003).size == 2
}

test "a bar that's finer than the allowance can't overlap or lack cover, but can be outside" {
  bars = [Point { x: 1, y: 1 }, Point { x: 1, y: 1 }, Point { x: -1, y: 1 }]
  layout = Layout { outline: rectangle(400, 400), bars, cover: 0 }
  expect layout.misfits(0.001) == [Misfit { bar: 3, fault: :outside }]
}

test "a bar that's far outside, or in a notch, is refused" {
  layout = Layout { outline: ell(), bars: points([(400, 400), (-900, 100)]), cover: 0 }
  expect layout.misfits(20)
    == [Misfit { bar: 1, fault: :outside }, Misfit { bar: 2, fault: :outside }]
}

test "in a square, the refused bars are those that a ruler finds" (centers: List<(u8, u8)>) {
  bars = centers.map(((x, y)) => (2 * Int(x), 2 * Int(y)))
  var expected = List<Int>()
  for index, (x, y) in bars {
    is_covered = 56 <= x <= 344 and 56 <= y <= 344
    within_reach = bars.count(((u, v)) => F64(u - x).hypot(F64(v - y)) < 32.0)
    if not is_covered or within_reach > 1 { expected.push(index + 1) }
  }

  expect square_with(bars).misfits(32).map(misfit => misfit.bar) == expected
}

test "the largest lengths don't overflow" {
  outline = Outline(points([(-100_000, -100_000), (100_000, -100_000), (-100_000, 100_000)]))
  layout = Layout { outline, bars: points([(-99_999, -99_999)]), cover: 100_000 }
  expect layout.misfits(100_000) == [Misfit { bar: 1, fault: :lacks_cover(1) }]
}

test "a bar with several faults is listed once, with the first" {
  layout = Layout { outline: ell(), bars: points([(-5, 400), (5, 400), (100, 590)]), cover: 40 }
  expect layout.misfits(20) == [
    Misfit { bar: 1, fault: :outside },
    Misfit { bar: 2, fault: :lacks_cover(6) },
    Misfit { bar: 3, fault: :lacks_cover(5) },
  ]
}
