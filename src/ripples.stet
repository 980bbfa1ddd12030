// When a fall counts, so that the machine mustn't pass it in one step.
//
// A measured concrete curve has hundreds of ripples, and each would take several steps. So one is
// stepped over where the section blurs it, except near the top. Any other fall always counts, and
// so do a bar's ripples, as all of its steel is at one strain.
part of peak

// A ripple loses at most 1% of the curve's greatest stress, as the noise in a test record does.
fn is_ripple(fall: Fall, curve: Curve) -> Bool { fall.loss <= 0.01 * curve.greatest_stress }

// Where the concrete's strain spans this many ripples, they all but cancel out. This decides which
// steps are taken. It has nothing to do with materials.stet's `falls_for_runs`, which decides only
// how stresses are added up.
const ripples_to_blur = 16

fn blurs_ripples(section: Section, strain: Vec3<F64>) -> Bool {
  (least, greatest) = section.strain_range(section.to_plane(strain))
  curve = section.concrete.curve
  curve.falls_within(least, greatest).count(fall => is_ripple(fall, curve)) >= ripples_to_blur
}

// Returns the stages up to the first strain limit. Blurred ripples hardly move the load, but they
// do decide just where the top is. So the way is followed again from just below it.
fn Machine.follow(self) -> List<Stage>? {
  quick = try @follow_from([try @first_stage()], (from, to) => @unblurred_fall(from, to))
  if not quick.any(stage => blurs_ripples(@section, stage.strain)) { return quick }
  top = try @highest(quick)
  below = quick[1..].find_where(stage => is_near_top(quick[0], stage, top)) else 0
  @follow_from(quick[..=below], (from, to) => {
    if is_near_top(from, to, top) { @any_fall(from, to) } else { @unblurred_fall(from, to) }
  })
}

// Whether a step passes the top, or comes within the part of its load that blurred ripples can add.
fn is_near_top(from: Stage, to: Stage, top: Stage) -> Bool {
  from.travel <= top.travel <= to.travel or max(from.load, to.load) >= (1.0 - 1e-4) * top.load
}

// The greatest part of a fall that a step passes.
fn Machine.any_fall(self, from: Stage, to: Stage) -> F64 {
  @section.fall_between(from.strain, to.strain)
}

// The same, leaving out the concrete's ripples if the section blurs them.
fn Machine.unblurred_fall(self, from: Stage, to: Stage) -> F64 {
  if not blurs_ripples(@section, from.strain) { return @any_fall(from, to) }
  (a, b) = (@section.most_squeezed(from.strain), @section.most_squeezed(to.strain))
  in_concrete = deep_fall_between(@section.concrete.curve, a, b)
  max(in_concrete, @section.bar_fall_between(from.strain, to.strain))
}

// As `Curve.fall_between`, for the falls that aren't ripples.
fn deep_fall_between(curve: Curve, a: F64, b: F64) -> F64 {
  (low, high) = (min(a, b), max(a, b))
  var greatest = 0.0
  for fall in curve.falls_within(low, high) {
    if not is_ripple(fall, curve) { greatest = max(greatest, fall.part_between(low, high)) }
  }

  greatest
}
