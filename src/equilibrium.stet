// Finds the strain that a section takes up under a load.
import vectors { Vec3, vec3 }
import ./roots { find_root }
import ./section { Forces, Plane, Section }

// Strains the section from rest until `is_done` accepts the plane, or else returns none.
pub fn settle(section: Section, load: Forces, is_done: fn(Plane) -> Bool) -> Plane? {
  claim if result is some(plane) { is_done(plane) }

  // Long steps are quicker, but can leap over the peak of a curve that falls.
  for longest_step in [0.1, 0.01, 0.001] {
    if descend(section, load, Vec3.zero(), longest_step, max_steps, is_done) is some(plane) {
      return plane
    }
  }

  none
}

const max_steps = 5000

// The unbalanced force is the gradient of the potential energy, so this goes downhill by the BFGS
// method. That needs no stiffness, which vanishes once the bars yield and the concrete cracks.
// `longest_step` is a limit ratio, and up to `max_short_steps` steps may stop short of it.
pub fn descend(
  section: Section,
  load: Forces,
  start: Vec3<F64>,
  longest_step: F64,
  max_short_steps: Int,
  is_done: fn(Plane) -> Bool,
) -> Plane? {
  claim if result is some(plane) { is_done(plane) }

  var strain = start, flexibility = Flexibility.identity()
  var excess = excess_force(section, load, strain), short_steps = 0
  for step in 0..max_steps {
    plane = section.to_plane(strain)
    if is_done(plane) { return plane }
    if section.limit_ratio(plane) > 2.0 { return none }

    // Kinks in the curves can spoil the estimate, so it's started afresh now and then.
    if step % 50 == 0 or not (flexibility.times(excess).dot(excess) > 0.0) {
      flexibility = Flexibility.identity()
    }

    way = -flexibility.times(excess)
    descent = -excess.dot(way)
    var distance = longest_step / section.limit_ratio(section.to_plane(way))
    if excess_force(section, load, strain + way.scale(distance)).dot(way) > 0.0 {
      if short_steps >= max_short_steps { return none }
      short_steps += 1
      distance *= find_root(0.0, 1.0, 0.5, 0.01, part => {
        excess_force(section, load, strain + way.scale(part * distance)).dot(way) / descent
      })
    }

    strain += way.scale(distance)
    change = excess_force(section, load, strain) - excess
    excess += change

    // A step along which the section hardly stiffened would teach only rounding error.
    if change.dot(way) > 1e-6 * descent { flexibility.learn(way.scale(distance), change) }
  }

  none
}

fn excess_force(section: Section, load: Forces, strain: Vec3<F64>) -> Vec3<F64> {
  section.to_vector(section.forces(section.to_plane(strain))) - section.to_vector(load)
}

// A symmetric matrix, by rows, that estimates the strain that a change of force causes.
type Flexibility { rows: [Vec3<F64>; 3] }

fn Flexibility.identity() -> Flexibility {
  Flexibility { rows: [vec3(1.0, 0.0, 0.0), vec3(0.0, 1.0, 0.0), vec3(0.0, 0.0, 1.0)] }
}

fn Flexibility.times(self, force: Vec3<F64>) -> Vec3<F64> {
  vec3(@rows[0].dot(force), @rows[1].dot(force), @rows[2].dot(force))
}

// The BFGS update, after `strain` was seen to add `force`.
fn Flexibility.learn(edit self, strain: Vec3<F64>, force: Vec3<F64>) {
  work = strain.dot(force)
  expected = @times(force)
  weight = 1.0 + force.dot(expected) / work
  for i in 0..3 {
    change = strain.scale(weight * strain.component(i) - expected.component(i))
      - expected.scale(strain.component(i))
    @rows[i] += change.scale(1.0 / work)
  }
}
