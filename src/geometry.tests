import ./samples { ell, is_near, point, points }

test "an outline may go round either way, and may repeat its first corner" {
  expect Outline(points([(0, 0), (4, 0), (0, 3)])).edges.size == 3
  expect Outline(points([(0, 0), (0, 3), (4, 0), (0, 0)])).edges.size == 3
  expect Outline(points([(0, 0), (2, 0), (4, 0), (0, 3)])).edges.size == 4
}

test "an outline needs three different corners" {
  expect Outline([]) fails :too_few_corners
  expect Outline(points([(0, 0), (4, 0), (0, 0)])) fails :too_few_corners
  expect Outline(points([(0, 0), (4, 0), (4, 0), (0, 3)])) fails :repeated_corner(3)
}

test "an outline may not cross, touch or retrace itself" {
  expect Outline(points([(0, 0), (4, 4), (4, 0), (0, 4)])) fails :edges_meet(1, 3)
  expect Outline(points([(0, 0), (4, 0), (4, 4), (2, 0), (0, 4)])) fails :edges_meet(1, 3)
  expect Outline(points([(0, 0), (4, 0), (2, 0), (0, 3)])) fails :edges_meet(1, 2)
  expect Outline(points([(0, 0), (2, 0), (4, 0)])) fails :edges_meet(1, 3)
}

test "an L contains its two legs, and not the notch between them" {
  x = each(-100, 100, 200, 300, 500, 700)
  y = each(-100, 100, 200, 300, 500, 700)
  is_on_an_edge = 200 <= x <= 600 and 200 <= y <= 600 and min(x, y) == 200
  if is_on_an_edge { return }
  expect ell().contains(point(x, y)) == (0 < x < 600 and 0 < y < 600 and min(x, y) < 200)
}

test "a point that's level with a corner is placed rightly" {
  diamond = Outline(points([(0, -5), (5, 0), (0, 5), (-5, 0)]))
  expect diamond.contains(point(0, 0))
  expect not diamond.contains(point(-9, each(-5, 0, 5)))
}

// Every way to pick `count` corners from a 3 by 3 grid, with no corner twice in a row. They're 2 mm
// apart, which leaves room for points between them.
fn small_drawings(count: Int) -> List<List<(Int, Int)>> {
  var drawings = List<List<(Int, Int)>>()
  for code in 0..9.pow(count) {
    places = List.filled_by(count, i => code / 9.pow(i) % 9)
    if any i in 0..count { places[i] == places[(i + 1) % count] } { continue }
    drawings.push(places.map(place => (2 * (place % 3), 2 * (place / 3))))
  }

  drawings
}

type Shared = nothing | one_point | a_stretch

// What the segments ab and cd have in common, by solving a + s(b - a) = c + t(d - c).
fn in_common(a: (Int, Int), b: (Int, Int), c: (Int, Int), d: (Int, Int)) -> Shared {
  ab = (b.0 - a.0, b.1 - a.1)
  cd = (d.0 - c.0, d.1 - c.1)
  ac = (c.0 - a.0, c.1 - a.1)
  determinant = ab.0 * cd.1 - ab.1 * cd.0
  if determinant != 0 {
    s = F64(ac.0 * cd.1 - ac.1 * cd.0) / F64(determinant)
    t = F64(ac.0 * ab.1 - ac.1 * ab.0) / F64(determinant)
    return if 0.0 <= s <= 1.0 and 0.0 <= t <= 1.0 { :one_point } else { :nothing }
  }

  // Points on one line are in the same order as their coordinates.
  if ac.0 * ab.1 != ac.1 * ab.0 { return :nothing }
  (start, end) = (max(min(a, b), min(c, d)), min(max(a, b), max(c, d)))
  if start < end { :a_stretch } else if start == end { :one_point } else { :nothing }
}

// The numbers of the first two edges that share more than the corner between them.
fn first_clash(corners: [(Int, Int)]) -> (Int, Int)? {
  count = corners.size
  for i in 0..count {
    for j in i + 1..count {
      are_neighbors = j == i + 1 or j - i == count - 1
      found = in_common(corners[i], corners[i + 1], corners[j], corners[(j + 1) % count])
      if found != if are_neighbors { :one_point } else { :nothing } { return (i + 1, j + 1) }
    }
  }

  none
}

test "a small outline is refused exactly when two of its edges clash, and names them" {
  for corners in small_drawings(each(3, 4, 5)) {
    if first_clash(corners) is some((first, second)) {
      expect Outline(points(corners)) fails :edges_meet(a, b) and (a, b) == (first, second)
    } else {
      expect Outline(points(corners)) succeeds
    }
  }
}

test "a small outline holds as many grid points as Pick's theorem gives for its area" {
  for corners in small_drawings(each(3, 4, 5)) {
    outline = Outline(points(corners)) catch _ { continue }
    var inside = 0, on_edges = 0
    for x in -1..=5 {
      for y in -1..=5 {
        if outline.edges.any(edge => edge.has(point(x, y))) {
          on_edges += 1
        } else if outline.contains(point(x, y)) {
          inside += 1
        }
      }
    }

    expect outline.area_and_centroid(origin).0.abs() == F64(inside) + F64(on_edges) / 2.0 - 1.0
  }
}

test "an L's area and centroid" {
  outline = ell()
  expect is_near(outline.area(), 200_000.0)
  expect is_near(outline.centroid().x, 220.0) and is_near(outline.centroid().y, 220.0)
}

test "a long sliver has an area and a centroid" {
  outline = Outline([
    Point { x: -100_000_000, y: -100_000_000 },
    Point { x: 100_000_000, y: 99_999_999 },
    Point { x: 99_999_999, y: 99_999_998 },
  ])
  expect outline.area() == 5e-7 and is_near(outline.centroid().x, 33_333.333)
}
