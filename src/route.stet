// The route by which a curve's points are found from the shares of loads. It's chosen once for each
// curve, and `Method` lists all that differs from one kind of curve to another.
import vectors { Vec2, vec2 }
import ./capacity { find_limit, tolerance }
import ./roots { find_root }
import ./section { Section }
import ./slice { Axis, Slice, has_full_share, has_near_share, has_passing_share, share_of }

// `thrust_limits` is for a thrust curve where no material's curve falls, and `thrust_peaks` for one
// where one does.
pub table Method | aim: Aim           | placing: Placing | split: Split {
  thrust_limits  | :scale             | :near            | :from_center
  thrust_peaks   | :scale_then_search | :full            | :from_center
  moments        | :search            | :full            | :across_line
}

// How the capacity is found on a line. Where the whole load grows along the line, one share says
// how far to scale it.
pub type Aim = scale | scale_then_search | search

// The share that a point must have when it's rated again. A strain limit that was found along the
// point's own load needs only to be near the capacity.
pub type Placing = near | full

// Where to look for a point between two others. A moment curve can hook round, so that the line
// between them points at the center.
pub type Split = from_center | across_line

pub type Route {
  pub readonly slice: Slice,
  pub readonly method: Method,

  // The first way out from the center, and the way after a quarter turn. Any would give the same
  // curve, but ones of a typical size and shape spread the points well.
  ways: (Vec2<F64>, Vec2<F64>),
}

pub fn Route.for_thrusts(section: Section, axis: Axis) -> Route {
  arm = if axis is :x { section.size.y / 2000.0 } else { section.size.x / 2000.0 }  // in meters
  Route {
    slice: :thrust_against(axis),
    method: if section.weakens() { :thrust_peaks } else { :thrust_limits },
    ways: (vec2(0.0, 1.0), vec2(arm, 0.0)),
  }
}

pub fn Route.for_moments(section: Section, thrust: F64) -> Route {
  (least, greatest) = section.thrust_range()
  typical = vec2(section.size.y, section.size.x).scale((greatest - least) / 8000.0)
  Route {
    slice: :moments_at(thrust),
    method: :moments,
    ways: (vec2(typical.x, 0.0), vec2(0.0, typical.y)),
  }
}

pub fn Route.typical_way(self, angle: F64) -> Vec2<F64> {
  @ways.0.scale(angle.cos()) + @ways.1.scale(angle.sin())
}

// A share that's over 1 by mere rounding would read 100.1%, so points are put just inside.
const aimed_share = 1.0 - tolerance

// Proposes the capacity on the line from `start` along `way`, or else returns `start`. A thrust
// curve's lines must start at zero.
pub fn Route.towards(self, section: Section, start: Vec2<F64>, way: Vec2<F64>) -> Vec2<F64> {
  match @method.aim {
    :scale => @scaled(section, way, 1.0) else start
    :scale_then_search => {
      guess = @scaled(section, way, aimed_share) else return start
      @searched(section, start, guess)
    }
    :search => @searched(section, start, way)
  }
}

// Scales a point's load to that share.
fn Route.scaled(self, section: Section, point: Vec2<F64>, share: F64) -> Vec2<F64>? {
  limit = try find_limit(section, @slice.load(point))
  point.scale(share / limit.share)
}

// The length of `way` is the first guess.
fn Route.searched(self, section: Section, start: Vec2<F64>, way: Vec2<F64>) -> Vec2<F64> {
  var carried = start
  _ = find_root(0.0, 1.0, 0.5, tolerance / 4.0, part => {
    point = start + way.scale(part / (1.0 - part))
    share = share_of(section, @slice.load(point)) else return 1.0
    if share <= 1.0 { carried = point }
    (share - aimed_share) / (share + aimed_share)
  })

  carried
}

pub fn Route.is_placed(self, section: Section, point: Vec2<F64>) -> Bool {
  match @method.placing {
    :near => has_near_share(section, @slice.load(point))
    :full => has_full_share(section, @slice.load(point))
  }
}

// Proposes the capacity that's next to the middle of a line.
pub fn Route.point_between(
  self,
  section: Section,
  center: Vec2<F64>,
  from: Vec2<F64>,
  to: Vec2<F64>,
) -> Vec2<F64> {
  match @method.split {
    :from_center => @towards(section, center, from.mix(to, 0.5))
    :across_line => @across_line(section, center, from, to)
  }
}

fn Route.across_line(
  self,
  section: Section,
  center: Vec2<F64>,
  from: Vec2<F64>,
  to: Vec2<F64>,
) -> Vec2<F64> {
  middle = from.mix(to, 0.5)
  arms = vec2(section.size.y, section.size.x)
  inward = (to - from).over(arms).perpendicular().times(arms)
  if has_passing_share(section, @slice.load(middle)) {
    return @towards(section, middle, inward.scale(-0.25))
  }

  starts = [0.0625, 0.25, 1.0].map(part => middle + inward.scale(part))
  start = starts.first_where(point => has_passing_share(section, @slice.load(point))) else center
  @towards(section, start, (middle - start).scale(0.5))
}
