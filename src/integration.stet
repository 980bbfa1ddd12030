// Adds up the concrete's stress over a section, by clipping its outline.
part of section

// A point on the outline. `u` runs along the neutral axis, and `v` across it to the squeezed side.
type Fiber { u: F64, v: F64, strain: F64, stress: F64 }
  // Concrete never carries tension, whether the stress was looked up or came from a knot.
  claim @stress >= 0.0
  claim if @strain <= 0.0 { @stress == 0.0 }

// Integrates the concrete's stress times (x, y, 1), in N and mm.
//
// Each straight part of the curve covers a band that's parallel to the neutral axis, and the
// polygon is clipped to each band. By Green's theorem, a band's integral is a sum over its
// boundary, to which the cuts add nothing as v is constant along them. So only the edges need
// clipping, which also suits a concave polygon that a band cuts into several pieces.
fn Section.concrete_resultant(self, plane: Plane) -> Vec3<F64> {
  across = plane.slope.normalize() else vec2(0.0, 1.0)  // Under even strain, any direction will do.
  along = vec2(across.y, -across.x)
  var total = vec3(0.0, 0.0, 0.0)
  var from = @fiber(@corners[@corners.size - 1], plane, along, across)
  for corner in @corners {
    to = @fiber(corner, plane, along, across)
    if from.strain <= to.strain {
      total += edge_integral(from, to, @concrete.curve)
    } else {
      total -= edge_integral(to, from, @concrete.curve)
    }

    from = to
  }

  // The outline includes the concrete that the bars displace, so each circle is taken out again.
  spread = @bar_radius * plane.slope.length()
  for bar in @bars {
    (stress, moment) = mean_over_circle(@concrete, plane.strain(bar), spread)
    mean = vec3(along.dot(bar) * stress, across.dot(bar) * stress + @bar_radius * moment, stress)
    total -= mean.scale(@bar_area)
  }

  Vec3.of(along.scale(total.x) + across.scale(total.y), total.z)
}

fn Section.fiber(
  self,
  point: Vec2<F64>,
  plane: Plane,
  along: Vec2<F64>,
  across: Vec2<F64>,
) -> Fiber {
  strain = plane.strain(point)
  Fiber { u: along.dot(point), v: across.dot(point), strain, stress: @concrete.stress(strain) }
}

// Cuts an edge at each knot that it passes. The first knot is the neutral axis itself.
fn edge_integral(low: Fiber, high: Fiber, curve: Curve) -> Vec3<F64> {
  proved require not (high.strain < low.strain)

  knots = curve.knots
  var total = vec3(0.0, 0.0, 0.0), start = low
  var next = knots.partition_point(knot => knot.strain <= low.strain)
  while next < knots.size and knots[next].strain < high.strain {
    cut = cut_at(low, high, knots[next])
    total += piece_integral(start, cut)
    start = cut
    while curve.run_below(next, high.strain) is some(run) {
      end = cut_at(low, high, knots[run.end])
      total += run_integral(start, end, run)
      (start, next) = (end, run.end)
    }

    next += 1
  }

  total + piece_integral(start, high)
}

fn cut_at(low: Fiber, high: Fiber, knot: Knot) -> Fiber {
  proved require if knot.strain <= 0.0 { knot.stress == 0.0 }

  part = (knot.strain - low.strain) / (high.strain - low.strain)
  Fiber {
    u: low.u + part * (high.u - low.u),
    v: low.v + part * (high.v - low.v),
    strain: knot.strain,
    stress: knot.stress,
  }
}

// As `piece_integral`, over all of a run's bands. The integrand is the stress times a quadratic in
// t.
fn run_integral(from: Fiber, to: Fiber, run: Run) -> Vec3<F64> {
  proved require from.strain >= 0.0 and to.strain >= 0.0

  (du, dv) = (to.u - from.u, to.v - from.v)
  mean_u = from.u * run.moments.x + du * run.moments.y   // of the stress times u
  mean_ut = from.u * run.moments.y + du * run.moments.z  // and of that times t
  (vec3(from.u / 2.0, from.v, 1.0).scale(mean_u) + vec3(du / 2.0, dv, 0.0).scale(mean_ut)).scale(dv)
}

// Within a band the integrand is a cubic, for which Simpson's rule is exact.
fn piece_integral(from: Fiber, to: Fiber) -> Vec3<F64> {
  // Stress is spread along the piece, so one that crossed the neutral axis would load its far side.
  proved require not (from.strain < 0.0 < to.strain) and not (to.strain < 0.0 < from.strain)

  middle = integrand((from.u + to.u) / 2.0, (from.v + to.v) / 2.0, (from.stress + to.stress) / 2.0)
  ends = integrand(from.u, from.v, from.stress) + integrand(to.u, to.v, to.stress)
  (ends + middle.scale(4.0)).scale((to.v - from.v) / 6.0)
}

// The stress times (u, v, 1), integrated along the neutral axis from 0 to u.
fn integrand(u: F64, v: F64, stress: F64) -> Vec3<F64> {
  proved require stress >= 0.0

  vec3(u / 2.0, v, 1.0).scale(u * stress)
}
