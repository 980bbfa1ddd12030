import ./samples { ell, point, points }

test "an outline may go round either way, and may repeat its first corner" {
  expect Outline(points([(0, 0), (4, 0), (0, 3)])).edges.size == 3
  expect Outline(points([(0, 0), (0, 3), (4, 0), (0, 0)])).edges.size == 3
  expect Outline(points([(0, 0), (2, 0), (4, 0), (0, 3)])).edges.size == 4
}

test "an outline needs three different corners" {
  expect Outline([]) fails :too_few_corners
  expect Outline(points([(0, 0), (4, 0), (0, 0)])) fails :too_few_corners
  expect Outline(points([(0, 0), (4, 0), (4, 0), (0, 3)])) fails :repeated_corner(3)
}

test "an outline may not cross, touch or retrace itself" {
  expect Outline(points([(0, 0), (4, 4), (4, 0), (0, 4)])) fails :edges_meet(1, 3)
  expect Outline(points([(0, 0), (4, 0), (4, 4), (2, 0), (0, 4)])) fails :edges_meet(1, 3)
  expect Outline(points([(0, 0), (4, 0), (2, 0), (0, 3)])) fails :edges_meet(1, 2)
  expect Outline(points([(0, 0), (2, 0), (4, 0)])) fails :edges_meet(1, 3)
}

test "an L contains its two legs, and not the notch between them" {
  x = each(-100, 100, 200, 300, 500, 700)
  y = each(-100, 100, 200, 300, 500, 700)
  is_on_an_edge = 200 <= x <= 600 and 200 <= y <= 600 and min(x, y) == 200
  if is_on_an_edge { return }
  expect ell().contains(point(x, y)) == (0 < x < 600 and 0 < y < 600 and min(x, y) < 200)
}

test "a point that's level with a corner is placed rightly" {
  diamond = Outline(points([(0, -5), (5, 0), (0, 5), (-5, 0)]))
  expect diamond.contains(point(0, 0))
  expect not diamond.contains(point(-9, each(-5, 0, 5)))
}
