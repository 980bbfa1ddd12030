import vectors { vec2 }
import ./samples { Specimen, rectangular_section }

// The capacities in pure compression, bending one way, tension and bending the other way.
fn diamond(section: Section) -> List<Vec2<F64>> {
  [vec2(0.0, 1.0), vec2(1.0, 0.0), vec2(0.0, -1.0), vec2(-1.0, 0.0)].map(way => {
    Route.for_thrusts(section, :x).towards(section, vec2(0.0, 0.0), way)
  })
}

fn refined_thrusts(section: Section, first: [Vec2<F64>]) -> Contour {
  refined(section, Route.for_thrusts(section, :x), vec2(0.0, 0.0), first)
}

test "points are added only where they're needed, and the first ones keep their order" {
  section = rectangular_section()
  first = diamond(section)
  curve = refined_thrusts(section, first)
  expect not curve.is_rough and curve.points.filter(point => first.has(point)) == first

  // The lines are far inside the capacity under compression, and all but on it under tension.
  expect curve.points.count(point => point.y > 1.0) > 1
  expect curve.points.count(point => point.y < -1.0) == 1
  expect refined_thrusts(section, curve.points) == curve
}

test "a curve that needs more than 200 points gets 200, and is rough" {
  section = rectangular_section()
  corners = diamond(section)
  curve = refined_thrusts(section, List.filled(195, corners[0]) + corners)
  expect curve.is_rough and curve.points.size == 200
}

test "a line across a jump in the share is given up, and takes no points" {
  // Here the share jumps past 100% as both moments grow together.
  section = Specimen { shape: :rectangle, mix: :straight, bars: :plateau }.section()
  route = Route.for_moments(section, -620.0)
  center = vec2(0.0, 0.0)
  first = [vec2(1.0, 0.0), vec2(0.0, 1.0), vec2(-1.0, 0.0), vec2(0.0, -1.0)].map(way => {
    route.towards(section, center, way.scale(10.0))
  })

  expect refined(section, route, center, first) == Contour { points: first, is_rough: true }
}
