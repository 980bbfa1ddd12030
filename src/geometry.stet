// The drawing of a section. Lengths here are whole micrometers, so every test is exact.
part geometry_proofs, winding_proofs

import vectors { Vec2, vec2 }

pub const units_per_mm = 1000

// Lengths go up to 100 m, which keeps the product of any four of them within an i128.
pub const max_length = 100_000 * units_per_mm

pub type Coordinate = Int where -max_length <= it <= max_length
pub data Point { x: Coordinate, y: Coordinate }

pub const origin = Point { x: 0, y: 0 }

pub fn Point.mm_from(self, datum: Point) -> Vec2<F64> {
  vec2(F64(@x - datum.x) / F64(units_per_mm), F64(@y - datum.y) / F64(units_per_mm))
}

pub fn Point.distance_squared(self, other: Point) -> Int {
  (@x - other.x) * (@x - other.x) + (@y - other.y) * (@y - other.y)
}

pub data Edge { from: Point, to: Point }

// Positive if the point is left of the edge's line, negative if it's right of it, and 0 on it.
fn Edge.side(self, point: Point) -> Int {
  (@to.x - @from.x) * (point.y - @from.y) - (@to.y - @from.y) * (point.x - @from.x)
}

// How far along the edge the point is, times the edge's length.
fn Edge.along(self, point: Point) -> Int {
  (@to.x - @from.x) * (point.x - @from.x) + (@to.y - @from.y) * (point.y - @from.y)
}

fn Edge.has(self, point: Point) -> Bool {
  @side(point) == 0
    and min(@from.x, @to.x) <= point.x <= max(@from.x, @to.x)
    and min(@from.y, @to.y) <= point.y <= max(@from.y, @to.y)
}

fn Edge.straddles(self, other: Edge) -> Bool {
  other.side(@from).sign() * other.side(@to).sign() < 0
}

fn Edge.meets(self, other: Edge) -> Bool {
  crosses = @straddles(other) and other.straddles(self)
  crosses or @has(other.from) or @has(other.to) or other.has(@from) or other.has(@to)
}

// Whether the next edge, which starts where this one ends, runs back over it.
fn Edge.is_retraced_by(self, next: Edge) -> Bool { @has(next.to) or next.has(@from) }

// Whether the point that's `part`/`whole` of the way along the edge is strictly inside the circle.
pub spec fn Edge.is_in_circle_at(
  self,
  part: Int,
  whole: Int,
  center: Point,
  diameter: Int,
) -> Bool {
  x = (@from.x - center.x) * whole + (@to.x - @from.x) * part
  y = (@from.y - center.y) * whole + (@to.y - @from.y) * part
  0 <= part <= whole and 4 * (x * x + y * y) < diameter * diameter * whole * whole
}

// Whether some of the edge is inside the circle. Touching it doesn't count.
pub fn Edge.enters_circle(self, center: Point, diameter: Int) -> Bool {
  require 0 <= diameter <= 3 * max_length

  claim result == any part: Int, whole: Int { @is_in_circle_at(part, whole, center, diameter) }

  along = @along(center)
  length_squared = @from.distance_squared(@to)
  side = i128(@side(center))
  proof nearest_point_decides(self, center, diameter)

  if along <= 0 {
    return 4 * center.distance_squared(@from) < diameter * diameter
  }

  if along >= length_squared {
    return 4 * center.distance_squared(@to) < diameter * diameter
  }

  // The nearest point is between the ends, at a distance of side / length.
  4 * side * side < i128(diameter * diameter) * length_squared
}

// A polygon that neither crosses nor touches itself. Its edges are in the order they were given.
pub type Outline { pub readonly edges: List<Edge> } where edges.size >= 3
  // Each edge starts where the one before it ends, all the way round.
  claim every i in 1..@edges.size { @edges[i].from == @edges[i - 1].to }
  claim @edges[0].from == @edges[@edges.size - 1].to

// Corners and edges are numbered from 1, and edge 1 joins corners 1 and 2.
pub type OutlineProblem = too_few_corners | repeated_corner(Int) | edges_meet(Int, Int)

// The corners may go round either way, and the last may repeat the first.
pub fn Outline.new(corners: [Point]) -> Outline {
  is_closed = corners.size > 1 and corners[0] == corners[corners.size - 1]
  count = if is_closed { corners.size - 1 } else { corners.size }
  if count < 3 { fail OutlineProblem.too_few_corners }
  edges = List.filled_by(count, i => Edge { from: corners[i], to: corners[(i + 1) % count] })
  if edges.find_where(edge => edge.from == edge.to) is some(i) {
    fail OutlineProblem.repeated_corner(i + 2)
  }

  for i in 0..count {
    for j in i + 1..count {
      clashes = if j == i + 1 {
        edges[i].is_retraced_by(edges[j])
      } else if i == 0 and j == count - 1 {
        edges[j].is_retraced_by(edges[i])
      } else {
        edges[i].meets(edges[j])
      }

      if clashes { fail OutlineProblem.edges_meet(i + 1, j + 1) }
    }
  }

  Outline { edges }
}

// The position of the leftmost corner, or of the lowest of several. What's measured from there has
// the same rounding however the outline was drawn.
pub fn Outline.leftmost(self) -> Size {
  @edges.find_min_by(edge => (edge.from.x, edge.from.y)) else panic("an outline has corners")
}

// In mm².
pub fn Outline.area(self) -> F64 { @area_and_centroid(origin).0.abs() }

// In mm, where the outline was drawn.
pub fn Outline.centroid(self) -> Vec2<F64> {
  datum = @edges[@leftmost()].from
  datum.mm_from(origin) + @area_and_centroid(datum).1
}

// The area in mm², which is negative if the corners go clockwise, and the centroid in mm from
// `datum`. The sums are exact, so a thin outline loses nothing to rounding.
pub fn Outline.area_and_centroid(self, datum: Point) -> (F64, Vec2<F64>) {
  var twice_area = i128(0), x = i128(0), y = i128(0)
  for edge in @edges {
    twice_triangle = i128(edge.side(datum))
    twice_area += twice_triangle
    x += twice_triangle * (edge.from.x + edge.to.x - 2 * datum.x)
    y += twice_triangle * (edge.from.y + edge.to.y - 2 * datum.y)
  }

  area = F64(twice_area) / F64(2 * units_per_mm * units_per_mm)
  (area, vec2(F64(x), F64(y)).scale(1.0 / F64(3 * units_per_mm * twice_area)))
}

// Which quarter of the plane the corner is in, counted counterclockwise about `viewer`.
spec fn quadrant(viewer: Point, corner: Point) -> Int {
  if corner.y > viewer.y {
    return if corner.x > viewer.x { 0 } else { 1 }
  }

  if corner.x > viewer.x { 3 } else { 2 }
}

// How many quadrants the viewer turns through, counterclockwise, to follow the edge.
spec fn Edge.quarter_turns(self, viewer: Point) -> Int {
  turns = quadrant(viewer, @to) - quadrant(viewer, @from)
  if turns == 3 { return -1 }
  if turns == -3 { return 1 }
  if turns != 2 and turns != -2 { return turns }

  // An edge reaches the opposite quadrant by one side of the viewer or the other. If it runs
  // through the viewer, either answer will do.
  cross = (@from.x - viewer.x) * (@to.y - viewer.y) - (@from.y - viewer.y) * (@to.x - viewer.x)
  if cross > 0 { 2 } else if cross < 0 { -2 } else { turns }
}

// Whether the outline goes round the point an odd number of times. One that doesn't cross itself
// goes round each point inside it once, and doesn't go round any other.
pub spec fn Outline.surrounds(self, point: Point) -> Bool {
  @edges.sum(edge => edge.quarter_turns(point)).floor_mod(8) == 4
}

// Counts the edges that a ray to the right crosses. A point on an edge may go either way.
pub fn Outline.contains(self, point: Point) -> Bool {
  claim result == @surrounds(point)

  proof crossings_count_turns(@edges, point)
  @edges.count(edge => edge.crosses_ray(point)) % 2 == 1
}

fn Edge.crosses_ray(self, point: Point) -> Bool {
  rises_past = @from.y <= point.y < @to.y
  falls_past = @to.y <= point.y < @from.y
  (rises_past and @side(point) > 0) or (falls_past and @side(point) < 0)
}
