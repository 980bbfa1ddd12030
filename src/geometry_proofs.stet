// Why testing an edge's nearest point is the same as testing all of its points.
part of geometry

// An edge and a circle, reduced to the four numbers that the distance between them depends on.
spec data Approach { length_squared: Int, along: Int, start_squared: Int, diameter_squared: Int }

spec fn approach(edge: Edge, center: Point, diameter: Int) -> Approach {
  Approach {
    length_squared: edge.from.distance_squared(edge.to),
    along: edge.along(center),
    start_squared: center.distance_squared(edge.from),
    diameter_squared: diameter * diameter,
  }
}

// The squared distance is a quadratic in `part`.
spec fn Approach.is_inside_at(self, part: Int, whole: Int) -> Bool {
  distance_squared =
    @length_squared * part * part - 2 * @along * part * whole + @start_squared * whole * whole
  0 <= part <= whole and 4 * distance_squared < @diameter_squared * whole * whole
}

spec fn Approach.is_nearest_inside(self) -> Bool {
  if @along <= 0 { return 4 * @start_squared < @diameter_squared }
  if @along >= @length_squared {
    return 4 * (@length_squared - 2 * @along + @start_squared) < @diameter_squared
  }

  4 * (@length_squared * @start_squared - @along * @along) < @diameter_squared * @length_squared
}

proof fn distance_is_quadratic(edge: Edge, center: Point, diameter: Int, part: Int, whole: Int) {
  claim edge.is_in_circle_at(part, whole, center, diameter)
    == approach(edge, center, diameter).is_inside_at(part, whole)
}

proof fn no_point_is_nearer(a: Approach, part: Int, whole: Int) {
  require a.length_squared >= 0

  claim if a.is_inside_at(part, whole) { a.is_nearest_inside() }

  if not a.is_inside_at(part, whole) { return }
  if a.along <= 0 {
    prove a.length_squared * part * part - 2 * a.along * part * whole >= 0
  } else if a.along >= a.length_squared {
    prove (whole - part) * (2 * a.along * whole - a.length_squared * (whole + part)) >= 0
  } else {
    gap = a.length_squared * part - a.along * whole
    prove gap * gap >= 0
  }
}

proof fn nearest_point_is_on_the_edge(a: Approach) {
  claim if a.is_nearest_inside() {
    a.is_inside_at(0, 1) or a.is_inside_at(1, 1) or a.is_inside_at(a.along, a.length_squared)
  }
}

proof fn nearest_point_decides(edge: Edge, center: Point, diameter: Int) {
  claim approach(edge, center, diameter).is_nearest_inside()
    == any part: Int, whole: Int { edge.is_in_circle_at(part, whole, center, diameter) }

  a = approach(edge, center, diameter)
  nearest_point_is_on_the_edge(a)                                           // one of these three:
  distance_is_quadratic(edge, center, diameter, 0, 1)                       // the start
  distance_is_quadratic(edge, center, diameter, 1, 1)                       // the end
  distance_is_quadratic(edge, center, diameter, a.along, a.length_squared)  // the foot
  prove every part: Int, whole: Int {
    if edge.is_in_circle_at(part, whole, center, diameter) { a.is_nearest_inside() }
  } by {
    distance_is_quadratic(edge, center, diameter, part, whole)  // any other point
    no_point_is_nearer(a, part, whole)
  }
}
