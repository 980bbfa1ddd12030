// Adds points to a capacity curve until the lines between them keep near the capacity too.
import parallel
import vectors { Vec2 }
import ./route { Route }
import ./section { Section }
import ./slice { Slice, has_full_share, has_near_share, is_full, is_near_capacity }

const max_point_count = 200

// A line joins each point to the next, and the last to the first.
pub data Contour { points: List<Vec2<F64>>, is_rough: Bool }

// Whether the middle of the line from a point to the next is near the capacity.
pub spec fn is_line_near(section: Section, slice: Slice, points: [Vec2<F64>], i: Int) -> Bool {
  next = points[if i + 1 == points.size { 0 } else { i + 1 }]
  is_near_capacity(section, slice.load(points[i].mix(next, 0.5)))
}

// Whether a load case at each point, and at the middle of each line, would use from 85% to 101% of
// the capacity.
pub spec fn stays_near(section: Section, slice: Slice, points: [Vec2<F64>]) -> Bool {
  (every point in points { is_near_capacity(section, slice.load(point)) })
    and every i in 0..points.size { is_line_near(section, slice, points, i) }
}

type Line =
  | near
  // its middle is too far from the capacity, and it's come from that many splits
  | far(splits: Size)
  | stuck  // so is this one's, and no point was found between its ends

// `first` goes round `center`, which the section carries. Moments must go counterclockwise.
pub fn refined(section: Section, route: Route, center: Vec2<F64>, first: [Vec2<F64>]) -> Contour {
  claim if not result.is_rough {
    every i in 0..result.points.size { is_line_near(section, route.slice, result.points, i) }
  }

  // The points that are added are on the capacity.
  claim every point in result.points {
    is_full(section, route.slice.load(point)) or any given in first { identical(given, point) }
  }

  slice = route.slice
  var points = copy first
  var lines = parallel.filled_by(first.size, i => {
    line(section, slice, first[i], first[next_index(i, first.size)], 0)
  })

  while points.size < max_point_count and next_to_split(lines) is some((i, splits)) {
    invariant lines.size == points.size
    invariant every k in 0..points.size {
      if lines[k] is :near { is_line_near(section, slice, points, k) }
    }

    (from, to) = (points[i], points[next_index(i, points.size)])
    point = route.point_between(section, center, from, to)
    if is_apart(point, from, to) and has_full_share(section, slice.load(point)) {
      points.insert(i + 1, point)
      lines[i] = line(section, slice, from, point, splits + 1)
      lines.insert(i + 1, line(section, slice, point, to, splits + 1))
    } else {
      lines[i] = :stuck
    }
  }

  Contour { points, is_rough: not lines.all(rated => rated is :near) }
}

fn next_index(i: Size, count: Size) -> Size {
  if i + 1 == count { 0 } else { i + 1 }
}

fn line(section: Section, slice: Slice, from: Vec2<F64>, to: Vec2<F64>, splits: Size) -> Line {
  claim if result is :near { is_near_capacity(section, slice.load(from.mix(to, 0.5))) }

  if has_near_share(section, slice.load(from.mix(to, 0.5))) { :near } else { :far(splits) }
}

// The least split line goes first, so that one which can't be mended doesn't take every point.
fn next_to_split(lines: [Line]) -> (Size, Size)? {
  var far = List<(Size, Size)>()
  for i, rated in lines {
    if rated is :far(splits) { far.push((i, splits)) }
  }

  far.min_by(((_, splits)) => splits)
}

// At a jump, the points close in on its two ends and the line between them gets no shorter.
fn is_apart(point: Vec2<F64>, from: Vec2<F64>, to: Vec2<F64>) -> Bool {
  min((point - from).length(), (point - to).length()) > 1e-5 * (to - from).length()
}
