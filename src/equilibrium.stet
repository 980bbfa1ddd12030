// Finds the strain that a section takes up under a load.
import vectors { Vec3, vec3 }
import ./roots { find_root }
import ./section { Forces, Plane, Section }

// Strains the section from rest until `is_done` accepts the plane, or else returns none.
pub fn settle(section: Section, load: Forces, is_done: fn(Plane) -> Bool) -> Plane? {
  claim if result is some(plane) { is_done(plane) }

  // Long steps are quicker, but can leap over the peak of a curve that falls.
  for longest_step in [0.1, 0.01, 0.001] {
    if descend(section, load, Vec3.zero(), longest_step, max_steps, is_done) is some(plane) {
      return plane
    }
  }

  none
}

const max_steps = 5000

// The unbalanced force is the gradient of the potential energy, so this goes downhill by the BFGS
// method. That needs no stiffness, which vanishes once the bars yield and the concrete cracks.
// `longest_step` is a limit ratio, and up to `max_short_steps` steps may stop short of it.
pub fn descend(
  section: Section,
  load: Forces,
  start: Vec3<F64>,
  longest_step: F64,
  max_short_steps: Int,
  is_done: fn(Plane) -> Bool,
) -> Plane? {
  claim if result is some(plane) { is_done(plane) }

  var strain = start, flexibility = Flexibility.identity()
  var excess = excess_force(section, load, strain), short_steps = 0
  for step in 0..max_steps {
    plane = section.to_plane(strain)
    if is_done(plane) { return plane }
    if section.limit_ratio(plane) > 2.0 { return none }

    // Kinks in the curves can spoil the estimate, so it's started afresh now and then.
    if step % 50 == 0 or not (flexibility.times(excess).dot(excess) > 0.0) {
      flexibility = Flexibility.identity()
    }

    way = -flexibility.times(excess)
    descent = -excess.dot(way)
    var distance = longest_step / section.limit_ratio(section.to_plane(way))
    if excess_force(section, load, strain + way.scale(distance)).dot(way) > 0.0 {
      if short_steps >= max_short_steps { return none }
      short_steps += 1
      distance *= find_root(0.0, 1.0, 0.5, 0.01, part => {
        excess_force(section, load, strain + way.scale(part * distance)).dot(way) / descent
      })
    }

    strain += way.scale(distance)
    change = excess_force(section, load, strain) - excess
    excess += change

    // A step along which the section hardly stiffened would teach only rounding error.
    if change.dot(way) > 1e-6 * descent { flexibility.learn(way.scale(distance), change) }
  }

  none
}

// A load's direction, and two ways to bend that the load does no work on. A force that's less than
// `noise` may be only rounding.
pub data Frame { ahead: Vec3<F64>, sides: (Vec3<F64>, Vec3<F64>), noise: F64 }

// The sides have unit length and are at right angles as the section's corners feel them, and not as
// they're drawn. So a section that snaps takes the same way down however its drawing is turned.
pub fn Frame.new(section: Section, ahead: Vec3<F64>) -> Frame {
  side = ahead.unit_perpendicular() else panic("a unit vector has a perpendicular")
  first = side.scale(1.0 / section.mean_product(side, side).sqrt())
  other = ahead.cross(side) - first.scale(section.mean_product(ahead.cross(side), first))
  second = other.scale(1.0 / section.mean_product(other, other).sqrt())
  pull = -section.forces(section.limit_plane(vec3(0.0, 0.0, -1.0))).thrust
  Frame { ahead, sides: (first, second), noise: 1e-13 * pull }
}

// The part of a vector that's at right angles to the load.
fn Frame.across(self, vector: Vec3<F64>) -> Vec3<F64> { vector - @ahead.scale(vector.dot(@ahead)) }

// A strain whose forces point along a load, and their size.
pub data Balance { strain: Vec3<F64>, load: F64 }

const max_relaxing_steps = 500
const longest_reach = 0.05

// Lets the section bend from `start`, without straining it along the load, until its forces point
// that way. It goes downhill as `descend` does, and stops early once it's far past a limit.
//
// A long step could cross a ridge into a balance that the section would never reach. So the first
// is at most `first_reach` of the strain, and they only lengthen while the way stays steep.
pub fn relax(section: Section, frame: Frame, start: Vec3<F64>, first_reach: F64) -> Balance? {
  require first_reach > 0.0

  var strain = start, force = force_at(section, start), reach = min(first_reach, longest_reach)
  secant = section.mean_product(start, start) / max(start.dot(force), frame.noise * start.length())
  var flexibility = Flexibility.sideways(frame, secant)
  for step in 1..max_relaxing_steps {
    // With all but rigid curves rounding is coarser, so a slow balance needn't be as close.
    excess = frame.across(force)
    if excess.length() <= 1e-10 * F64(step) * force.length() + frame.noise
        or section.limit_ratio(section.to_plane(strain)) > 2.0 {
      return Balance { strain, load: force.dot(frame.ahead) }
    }

    if step % 50 == 0 or not (flexibility.times(excess).dot(excess) > 0.0) {
      flexibility = Flexibility.sideways(frame, secant)
    }

    way = -frame.across(flexibility.times(excess))
    descent = -excess.dot(way)
    whole = section.largest_strain(strain) / section.largest_strain(way)
    var distance = min(1.0, reach * whole), next = force_at(section, strain + way.scale(distance))
    while next.dot(way) < -0.5 * descent and distance < longest_reach * whole {
      distance = min(4.0 * distance, longest_reach * whole)
      next = force_at(section, strain + way.scale(distance))
    }

    if next.dot(way) > 0.2 * descent {
      distance *= find_root(0.0, 1.0, 0.5, 0.1, part => {
        next = force_at(section, strain + way.scale(part * distance))
        next.dot(way) / descent
      })
    }

    change = frame.across(next - force)
    if change.dot(way) > 1e-6 * descent { flexibility.learn(way.scale(distance), change) }
    (strain, force, reach) = (strain + way.scale(distance), next, max(reach, distance / whole))
  }

  none
}

fn force_at(section: Section, strain: Vec3<F64>) -> Vec3<F64> {
  section.to_vector(section.forces(section.to_plane(strain)))
}

fn excess_force(section: Section, load: Forces, strain: Vec3<F64>) -> Vec3<F64> {
  force_at(section, strain) - section.to_vector(load)
}

// A symmetric matrix, by rows, that estimates the strain that a change of force causes.
type Flexibility { rows: [Vec3<F64>; 3] }

fn Flexibility.identity() -> Flexibility {
  Flexibility { rows: [vec3(1.0, 0.0, 0.0), vec3(0.0, 1.0, 0.0), vec3(0.0, 0.0, 1.0)] }
}

// Gives way only to the frame's sides, and so does any estimate that's learned from it.
fn Flexibility.sideways(frame: Frame, scale: F64) -> Flexibility {
  (a, b) = frame.sides
  (x, y, z) =
    (a.scale(a.x) + b.scale(b.x), a.scale(a.y) + b.scale(b.y), a.scale(a.z) + b.scale(b.z))
  Flexibility { rows: [x.scale(scale), y.scale(scale), z.scale(scale)] }
}

fn Flexibility.times(self, force: Vec3<F64>) -> Vec3<F64> {
  vec3(@rows[0].dot(force), @rows[1].dot(force), @rows[2].dot(force))
}

// The BFGS update, after `strain` was seen to add `force`.
fn Flexibility.learn(edit self, strain: Vec3<F64>, force: Vec3<F64>) {
  work = strain.dot(force)
  expected = @times(force)
  weight = 1.0 + force.dot(expected) / work
  for i in 0..3 {
    change = strain.scale(weight * strain.component(i) - expected.component(i))
      - expected.scale(strain.component(i))
    @rows[i] += change.scale(1.0 / work)
  }
}
