// Finds the most that a section carries of a growing load, where a material's curve falls.
//
// The section is strained as a stiff testing machine would strain it: a little further along the
// load each time, and free to bend any other way. So it can be followed over a peak and through a
// dip, where the load itself has to shrink.
part ripples

import math { tau }
import vectors { Vec3 }
import ./equilibrium { Frame, relax }
import ./materials { Curve, Fall }
import ./roots { find_root }
import ./section { Plane, Section }

data Stage {
  strain: Vec3<F64>,
  travel: F64,            // the part of the strain that's along the load
  load: F64,              // the size of the forces
  heading: Vec3<F64>,     // how fast the strain grew with the travel, on the way here
  stiffness: F64,         // and how fast the load did
  is_snap: Bool = false,  // whether the section jumped here
}

// The section is nudged towards `lean`, so that it falls out of a balance that's unstable.
data Machine { section: read Section, frame: Frame, lean: Vec3<F64> }

// The most that a section carries, and the stages that come before it.
pub type Ascent { machine: Machine, stages: List<Stage>, peak: Stage }

const leans_compared = 8

// Follows a load whose direction is `ahead` as far as the first strain limit. Returns none if it
// can't be balanced all of the way. If the section could give way to several sides before its peak,
// the weakest counts.
pub fn ascend(section: Section, ahead: Vec3<F64>) -> Ascent? {
  frame = Frame(section, ahead)
  var weakest: Ascent? = none
  for attempt in 0..leans_compared {
    // The offset keeps every lean off the drawing's axes, which may be lines of symmetry.
    angle = tau * (F64(attempt) + 0.3) / F64(leans_compared)
    lean = frame.sides.0.scale(angle.cos()) + frame.sides.1.scale(angle.sin())
    machine = Machine { section, frame, lean }
    followed = try machine.follow()
    peak = try machine.highest(followed)
    stages = followed.filter(stage => stage.travel < peak.travel)
    has_choice = machine.may_fork(peak) or stages.any(stage => machine.may_fork(stage))
    if weakest is none or (weakest is some(other) and is_above(other.peak, peak)) {
      weakest = Ascent { machine, stages, peak }
    }

    if not has_choice { break }
  }

  weakest
}

pub fn Ascent.peak_plane(self) -> Plane { @machine.section.to_plane(@peak.strain) }

// Proposes the plane at which the load first reaches that part of the peak's.
pub fn Ascent.plane_under(self, part: F64) -> Plane {
  wanted = part * @peak.load
  above = @stages.find_where(stage => stage.load >= wanted) else @stages.size
  high = @stages.get(above) else @peak
  if above == 0 {
    return @machine.section.to_plane(high.strain.scale(wanted / high.load))
  }

  found = @machine.close_in(@stages[above - 1], high, stage => stage.load / @peak.load - part)
  @machine.section.to_plane(found.strain)
}

// Steps are parts of the travel so far.
const longest_step = 0.25
const shortest_step = 1e-5

// As parts of the strain: how far it's nudged, and how far it may be from where it was heading.
// The load may stray by the same part.
const nudge = 1e-5
const allowed_stray = 0.002

// Loads, travels or limit ratios that differ by less than this part may differ only by rounding.
const rounding = 1e-9

// Adds to the stages so far, up to the first strain limit. `fall_in` gives the greatest part of a
// fall that a step passes, and one that passes over half is shortened.
fn Machine.follow_from(
  self,
  take stages: List<Stage>,
  fall_in: fn(Stage, Stage) -> F64,
) -> List<Stage>? {
  var from = stages[stages.size - 1], step = longest_step, most = greatest_load(stages)
  loop {
    tried = @advance(from, from.travel * (1.0 + step))
    is_smooth =
      tried is some(stage) and @is_straight(from, stage, most) and fall_in(from, stage) <= 0.5
    if not is_smooth and step > shortest_step {
      step /= 4.0
      continue
    }

    var to = try tried
    if @ratio(to.strain) > 1.0 {
      return stages + [@close_in(from, to, stage => @ratio(stage.strain) - 1.0)]
    }

    // The way that a section snapped says nothing of where it's heading next.
    if not is_smooth {
      to = Stage { ..to, heading: to.strain.scale(1.0 / to.travel), is_snap: true }
    }

    stages.push(to)
    (from, most, step) = (to, max(most, to.load), min(2.0 * step, longest_step))
  }
}

// While both curves are straight, the strain is in proportion to the load.
fn Machine.first_stage(self) -> Stage? {
  travel = 1e-3 * @section.straight_strain()
  found = try relax(@section, @frame, @frame.ahead.scale(travel), longest_step)
  (strain, load) = (found.strain, found.load)
  Stage { strain, travel, load, heading: strain.scale(1.0 / travel), stiffness: load / travel }
}

fn Machine.advance(self, from: Stage, travel: F64) -> Stage? {
  further = travel - from.travel
  start = from.strain + from.heading.scale(further)
  var found = try relax(@section, @frame, start, max(0.1 * further / travel, nudge))

  // A nudge only counts if it leaves the section weaker. Otherwise it would drift on a plateau.
  if @has_weakened(start) {
    nudged = start + @lean.scale(nudge * @section.largest_strain(start))
    leaning = try relax(@section, @frame, nudged, nudge)
    if leaning.load < (1.0 - 10.0 * rounding) * found.load { found = leaning }
  }

  heading = (found.strain - from.strain).scale(1.0 / further)
  stiffness = (found.load - from.load) / further
  Stage { strain: found.strain, travel, load: found.load, heading, stiffness }
}

// Whether the way between two stages is too straight to hide a peak, a limit or a snap. `most` is
// the greatest load so far.
fn Machine.is_straight(self, from: Stage, to: Stage, most: F64) -> Bool {
  further = to.travel - from.travel
  bend = (to.heading - from.heading).scale(further)
  load_stray = (to.stiffness - from.stiffness).abs() * further
  spare = (1.0 - max(@ratio(from.strain), @ratio(to.strain))).abs()
  @section.largest_strain(bend) <= allowed_stray * @section.largest_strain(to.strain)
    and max(@ratio(bend), @ratio(-bend)) <= max(spare, 1e-4)
    and load_stray <= allowed_stray * max(most, to.load) + 10.0 * @frame.noise
}

// Returns the stage between two at which `excess` reaches 0, or the last before it jumps past 0.
fn Machine.close_in(self, low: Stage, high: Stage, excess: fn(Stage) -> F64) -> Stage {
  var last = low
  _ = find_root(0.0, 1.0, 0.5, rounding, part => {
    stage = @advance(low, low.travel + part * (high.travel - low.travel)) else return 1.0
    found = excess(stage)
    if found <= rounding { last = stage }
    found
  })

  last
}

// The top of the highest peak, or the first of several that are level.
fn Machine.highest(self, stages: [Stage]) -> Stage? {
  most = greatest_load(stages)
  var best = stages[0]
  for i in 1..stages.size {
    (before, stage, after) = (stages[i - 1], stages[i], stages[min(i + 1, stages.size - 1)])
    could_be_highest = stage.load > (1.0 - 5.0 * allowed_stray) * most
    if could_be_highest and is_above(stage, before) and not is_above(after, stage) {
      top = try @climb(before, stage, after)
      if is_above(top, best) { best = top }
    }
  }

  best
}

fn greatest_load(stages: [Stage]) -> F64 {
  stages.map(stage => stage.load).max() else panic("there's a first stage")
}

fn is_above(stage: Stage, other: Stage) -> Bool { stage.load > other.load * (1.0 + rounding) }

const golden_cut = 0.382

// A golden-section search for the peak between `before` and `after`. Each stage is reached from an
// earlier one, as there's no way back over a snap.
fn Machine.climb(self, before: Stage, highest: Stage, after: Stage) -> Stage? {
  var low = before, top = highest, high = after.travel
  while high - low.travel > rounding * high {
    if top.travel - low.travel > high - top.travel {
      stage = try @advance(low, top.travel - golden_cut * (top.travel - low.travel))
      if @improves_on(stage, top) { (top, high) = (stage, top.travel) } else { low = stage }
    } else {
      stage = try @advance(top, top.travel + golden_cut * (high - top.travel))
      if @improves_on(stage, top) { (low, top) = (top, stage) } else { high = stage.travel }
    }
  }

  top
}

fn Machine.improves_on(self, stage: Stage, top: Stage) -> Bool {
  stage.load > top.load and @ratio(stage.strain) <= 1.0 + rounding
}

// A section that snaps, or that weakens all over at once, may have several ways to go.
fn Machine.may_fork(self, stage: Stage) -> Bool {
  (least, greatest) = @section.strain_range(@section.to_plane(stage.strain))
  is_nearly_even = greatest - least < 0.02 * @section.largest_strain(stage.strain)
  stage.is_snap or (is_nearly_even and @has_weakened(stage.strain))
}

fn Machine.has_weakened(self, strain: Vec3<F64>) -> Bool {
  @section.fall_between(Vec3.zero(), strain) > 0.0
}

fn Machine.ratio(self, strain: Vec3<F64>) -> F64 { @section.limit_ratio(@section.to_plane(strain)) }
