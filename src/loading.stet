// Follows a load as it grows from nothing, to see whether the section fails on the way. Strain
// needn't grow with the load: a section can bend while some bars harden, and straighten again.
import vectors { Vec3 }
import ./equilibrium { descend }
import ./roots { find_root }
import ./section { Forces, Plane, Section }

// The section's strain under a part of the load.
data Stage { part: F64, strain: Vec3<F64> }

// The load isn't divided more finely than this part of it.
const shortest_stretch = 1e-4

// A bend in the strain's path is ignored if its limit ratio is less than this.
const slightest_bend = 1e-4

// `end` is a plane at the limit. Proposes one that's at the limit under a smaller part of the same
// forces, or returns none if it sees no such plane.
pub fn earlier_limit(section: Section, end: Plane) -> Plane? {
  load = section.forces(end)
  var from = Stage { part: 0.0, strain: Vec3.zero() }
  var ahead: List<Stage> = [Stage { part: 1.0, strain: section.to_strain(end) }]
  while ahead.pop() is some(to) {
    part = (from.part + to.part) / 2.0
    middle = grow(section, load, from, part) else return find_crossing(section, load, from, part)
    if ratio(section, middle.strain) > 1.0 { return find_crossing(section, load, from, part) }
    if is_clear(section, from, middle, to) { from = to } else { ahead.append([to, middle]) }
  }

  none
}

// Whether the strain's path through three stages is too straight to hide a limit between them.
fn is_clear(section: Section, from: Stage, middle: Stage, to: Stage) -> Bool {
  bend = middle.strain - from.strain.mix(to.strain, 0.5)
  spare = 1.0 - max(ratio(section, from.strain), ratio(section, to.strain))

  // A kink that's near one end strays up to twice as far as the middle does.
  stray = 2.0 * max(ratio(section, bend), ratio(section, -bend))
  stray < max(spare, slightest_bend) or to.part - from.part < shortest_stretch
}

// Closes in on the limit between a stage that's within it and a part of the load that's too much.
fn find_crossing(section: Section, load: Forces, within: Stage, too_much: F64) -> Plane? {
  var from = within, nearest = within
  _ = find_root(within.part, too_much, (within.part + too_much) / 2.0, 1e-9, part => {
    nearest = grow(section, load, from, part) else return 1.0
    excess = ratio(section, nearest.strain) - 1.0
    if excess < 0.0 { from = nearest }
    excess
  })

  if nearest.part == 0.0 { none } else { section.limit_plane(nearest.strain) }
}

// A stage starts near its answer. With all but rigid steel it may creep on and never settle.
const short_steps_per_stage = 200

// Returns none if the section gives way first, or doesn't settle.
fn grow(section: Section, load: Forces, from: Stage, part: F64) -> Stage? {
  wanted = load.divided_by(1.0 / part)
  allowed = 1e-9 * section.to_vector(load).length()
  plane = try descend(section, wanted, from.strain, 0.1, short_steps_per_stage, plane => {
    (section.to_vector(section.forces(plane)) - section.to_vector(wanted)).length() <= allowed
  })

  Stage { part, strain: section.to_strain(plane) }
}

fn ratio(section: Section, strain: Vec3<F64>) -> F64 {
  section.limit_ratio(section.to_plane(strain))
}
