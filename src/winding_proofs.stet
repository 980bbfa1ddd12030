// Why counting the edges that a ray crosses is the same as counting turns round its start.
part of geometry

// The ray is the border between quadrants 3 and 0, so crossing it is what completes a turn.
proof fn a_crossing_is_a_full_turn(edge: Edge, point: Point) {
  spec extra = edge.quarter_turns(point) - quadrant(point, edge.to) + quadrant(point, edge.from)
  claim if edge.crosses_ray(point) { extra == 4 or extra == -4 } else { extra == 0 }
}

// Along a chain of edges, the quadrants at the joints cancel.
proof fn crossings_count_turns(edges: [Edge], point: Point) {
  require edges.size > 0, every i in 1..edges.size { edges[i].from == edges[i - 1].to }

  spec turns = edges.sum(edge => edge.quarter_turns(point))
  spec ends = quadrant(point, edges[edges.size - 1].to) - quadrant(point, edges[0].from)
  claim (turns - ends).floor_mod(8) == 4 * (edges.count(edge => edge.crosses_ray(point)) % 2)

  a_crossing_is_a_full_turn(edges[edges.size - 1], point)
  if edges.size > 1 { crossings_count_turns(edges[..edges.size - 1], point) }
}
