// A slow, plain model of a section, which shares no code with the real one. It adds up the stress
// in small squares of concrete, and so needs no clipping.
import vectors { Vec3, vec3 }

// `blocks` are rectangles that don't overlap, as (left, bottom, right, top) in multiples of 5 mm.
pub data Model {
  blocks: List<(Int, Int, Int, Int)>,
  bars: List<(Int, Int)>,
  diameter: F64,
  concrete: List<(F64, F64)>,
  squash_strain: F64,
  steel: List<(F64, F64)>,
}

const cell = 5

fn look_up(curve: [(F64, F64)], strain: F64) -> F64 {
  if strain <= 0.0 { return 0.0 }
  for i in 1..curve.size {
    (low_strain, low) = curve[i - 1]
    (high_strain, high) = curve[i]
    if strain <= high_strain {
      return low + (high - low) * (strain - low_strain) / (high_strain - low_strain)
    }
  }

  curve[curve.size - 1].1
}

// Returns thrust, mx and my in kN and kNm, for the strain a + bx + cy about the centroid.
pub fn Model.forces(self, a: F64, b: F64, c: F64) -> (F64, F64, F64) {
  (center_x, center_y) = @centroid()
  var thrust = 0.0, mx = 0.0, my = 0.0
  for (left, bottom, right, top) in @blocks {
    for column in left..right by cell {
      for row in bottom..top by cell {
        x = F64(column) + F64(cell) / 2.0 - center_x
        y = F64(row) + F64(cell) / 2.0 - center_y
        force = F64(cell * cell) * look_up(@concrete, a + b * x + c * y)
        (thrust, mx, my) = (thrust + force, mx + force * y, my + force * x)
      }
    }
  }

  for bar in @bars {
    (x, y) = (F64(bar.0) - center_x, F64(bar.1) - center_y)
    strain = a + b * x + c * y
    area = 0.785398163397 * @diameter * @diameter
    force = area * (look_up(@steel, strain) - look_up(@steel, -strain))
    (thrust, mx, my) = (thrust + force, mx + force * y, my + force * x)

    // The displaced concrete is taken out at points that fill the bar like a sunflower's seeds.
    for seed in 0..100 {
      (radius, angle) = (@diameter / 2.0 * ((F64(seed) + 0.5) / 100.0).sqrt(), 2.39996 * F64(seed))
      (at_x, at_y) = (x + radius * angle.cos(), y + radius * angle.sin())
      lost = area / 100.0 * look_up(@concrete, a + b * at_x + c * at_y)
      (thrust, mx, my) = (thrust - lost, mx - lost * at_y, my - lost * at_x)
    }
  }

  (thrust / 1e3, mx / 1e6, my / 1e6)
}

// Whether the section survives the strain a + bx + cy, by the three limits that README.md gives.
pub fn Model.survives(self, a: F64, b: F64, c: F64) -> Bool {
  (center_x, center_y) = @centroid()
  corners = @blocks.flat_map(((left, bottom, right, top)) => {
    [(left, bottom), (right, bottom), (right, top), (left, top)]
  })

  in_concrete = corners.map(((x, y)) => a + b * (F64(x) - center_x) + c * (F64(y) - center_y))
  in_bars = @bars.map(((x, y)) => a + b * (F64(x) - center_x) + c * (F64(y) - center_y))
  crushing = @concrete[@concrete.size - 1].0
  breaking = @steel[@steel.size - 1].0
  if in_concrete.any(strain => strain > crushing) { return false }
  if in_bars.any(strain => strain > breaking or strain < -breaking) { return false }
  if in_concrete.any(strain => strain < 0.0) { return true }

  // Eurocode 2, figure 6.1: pivot C is this part of the depth in from the most squeezed face.
  depth = 1.0 - @squash_strain / crushing
  sorted = in_concrete.sorted()
  (1.0 - depth) * sorted[sorted.size - 1] + depth * sorted[0] <= @squash_strain
}

// Whether that strain is at the limit, to one part in a million.
pub fn Model.is_at_limit(self, a: F64, b: F64, c: F64) -> Bool {
  (less, more) = (1.0 - 1e-6, 1.0 + 1e-6)
  @survives(less * a, less * b, less * c) and not @survives(more * a, more * b, more * c)
}

// A patch of one material at (x, y, 1) from the centroid.
data Patch { at: Vec3<F64>, area: F64, is_steel: Bool }

fn Model.patches(self) -> List<Patch> {
  (center_x, center_y) = @centroid()
  var patches = List<Patch>()
  for (left, bottom, right, top) in @blocks {
    for column in left..right by cell {
      for row in bottom..top by cell {
        (x, y) = (F64(column) + F64(cell) / 2.0, F64(row) + F64(cell) / 2.0)
        at = vec3(x - center_x, y - center_y, 1.0)
        patches.push(Patch { at, area: F64(cell * cell), is_steel: false })
      }
    }
  }

  area = 0.785398163397 * @diameter * @diameter
  for (x, y) in @bars {
    at = vec3(F64(x) - center_x, F64(y) - center_y, 1.0)
    patches.append([Patch { at, area, is_steel: true }, Patch { at, area: -area, is_steel: false }])
  }

  patches
}

// Whether the section survives a load that's put on in fifty steps, in kN and kNm.
//
// It knows nothing of peaks. Under a load that's 1% too much, the strain creeps on by about 1% a
// tick, until the section recovers or fails. Each step waits for that to stop.
pub fn Model.bears(self, thrust: F64, mx: F64, my: F64) -> Bool {
  patches = @patches()
  var strain = vec3(0.0, 0.0, 1e-6)
  for step in 1..=50 {
    load = vec3(my * 1e6, mx * 1e6, thrust * 1e3).scale(F64(step) / 50.0)
    for _ in 0..2000 {
      next = @tick(patches, strain, load)
      creep = size_of(next - strain) / size_of(next)
      strain = next
      if not @survives(strain.z, strain.x, strain.y) { return false }
      if creep < 5e-4 { break }
    }
  }

  true
}

// About how much the section is strained.
fn size_of(strain: Vec3<F64>) -> F64 { strain.z.abs() + 100.0 * strain.xy().length() }

// The strain of an elastic section whose every patch has its stress over its strain as a modulus.
fn Model.tick(self, patches: [Patch], strain: Vec3<F64>, load: Vec3<F64>) -> Vec3<F64> {
  var x = vec3(0.0, 0.0, 0.0), y = vec3(0.0, 0.0, 0.0), z = vec3(0.0, 0.0, 0.0)
  for patch in patches {
    here = strain.dot(patch.at)
    stress = if patch.is_steel { look_up(@steel, here.abs()) } else { look_up(@concrete, here) }
    if stress == 0.0 { continue }
    row = patch.at.scale(patch.area * stress / here.abs())
    (x, y, z) = (x + row.scale(patch.at.x), y + row.scale(patch.at.y), z + row)
  }

  // Cramer's rule.
  vec3(load.dot(y.cross(z)), load.dot(z.cross(x)), load.dot(x.cross(y)))
    .scale(1.0 / x.dot(y.cross(z)))
}

// The moments in kNm that bend an elastic column to the curvatures a and b, which are per meter.
pub fn Model.elastic_moments(self, concrete: F64, steel: F64, a: F64, b: F64) -> (F64, F64) {
  var mx = 0.0, my = 0.0
  for patch in @patches() {
    if patch.area < 0.0 { continue }  // The concrete counts over the whole outline.
    modulus = if patch.is_steel { steel } else { concrete }
    force = patch.area * modulus * (a * patch.at.y + b * patch.at.x) / 1e3
    (mx, my) = (mx + force * patch.at.y / 1e6, my + force * patch.at.x / 1e6)
  }

  (mx, my)
}

fn Model.centroid(self) -> (F64, F64) {
  var area = 0, x = 0, y = 0
  for (left, bottom, right, top) in @blocks {
    block = (right - left) * (top - bottom)
    (area, x, y) = (area + block, x + block * (left + right), y + block * (bottom + top))
  }

  (F64(x) / F64(2 * area), F64(y) / F64(2 * area))
}

// A U with unequal arms, uneven bars, concrete that weakens past its peak and steel that hardens.
pub fn channel() -> Model {
  Model {
    blocks: [(0, 0, 500, 100), (0, 100, 100, 400), (400, 100, 500, 300)],
    bars: [(50, 50), (250, 50), (450, 50), (50, 350), (450, 250)],
    diameter: 25.0,
    concrete: [(0.0, 0.0), (0.001, 22.0), (0.002, 30.0), (0.0038, 25.5)],
    squash_strain: 0.002,
    steel: [(0.0, 0.0), (0.002, 400.0), (0.01, 460.0)],
  }
}

pub const channel_corners: List<(Int, Int)> = [
  (0, 0),
  (500, 0),
  (500, 300),
  (400, 300),
  (400, 100),
  (100, 100),
  (100, 400),
  (0, 400),
]
