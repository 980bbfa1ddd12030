// Sample inputs and helpers that several modules' tests share.
import random
import ./capacity { Rating }
import ./checks { Checked, Finding }
import ./fiber_model
import ./geometry { Outline, Point }
import ./layout { Layout }
import ./materials { Concrete, Knot, Steel }
import ./member { Length, Member }
import ./section { Forces, Section }

pub const example: Str = embed "../examples/column.json"
pub const slender_example: Str = embed "../examples/slender.json"

// A generated figure, which a test scales to a load or a strain.
pub type Step = Int where -100 <= it <= 100

pub fn is_near(actual: F64, expected: F64, tolerance: F64 = 1e-6) -> Bool {
  (actual - expected).abs() <= tolerance
}

pub fn knots(pairs: [(F64, F64)]) -> List<Knot> {
  pairs.map(((strain, stress)) => Knot { strain, stress })
}

// Rises to 20 MPa at a strain of 0.002, and stays there until it crushes at 0.0035.
pub fn bilinear_concrete() -> Concrete {
  Concrete(knots([(0.0, 0.0), (0.002, 20.0), (0.0035, 20.0)]))
}

// Yields at 500 MPa and a strain of 0.0025, and breaks at 0.05.
pub fn plastic_steel() -> Steel { Steel(knots([(0.0, 0.0), (0.0025, 500.0), (0.05, 500.0)])) }

// These take millimeters.
pub fn point(x: Int, y: Int) -> Point { Point { x: x * 1000, y: y * 1000 } }

pub fn points(pairs: [(Int, Int)]) -> List<Point> { pairs.map(((x, y)) => point(x, y)) }

// An L whose legs are 600 mm long and 200 mm thick, with its heel at the origin.
pub fn ell() -> Outline {
  Outline(points([(0, 0), (600, 0), (600, 200), (200, 200), (200, 600), (0, 600)]))
}

pub fn rectangle(width: Int, height: Int) -> Outline {
  Outline(points([(0, 0), (width, 0), (width, height), (0, height)]))
}

// 300 mm wide and 500 mm deep, with a bar 50 mm in from each corner.
pub fn rectangular_layout() -> Layout {
  bars = points([(50, 50), (250, 50), (250, 450), (50, 450)])
  Layout { outline: rectangle(300, 500), bars, cover: 30 }
}

pub fn rectangular_section() -> Section {
  Section(rectangular_layout(), 20, bilinear_concrete(), plastic_steel())
}

pub fn without_bars(outline: Outline) -> Section {
  Section(Layout { outline, bars: [], cover: 0 }, 20, bilinear_concrete(), plastic_steel())
}

// Its least eccentricity is 20 mm each way.
pub fn member(length_x: Length, length_y: Length) -> Member {
  Member {
    lengths: (length_x, length_y),
    eccentricities: (20.0, 20.0),
    concrete_modulus: 6000.0,
    steel_modulus: 200_000.0,
  }
}

// A finding with that rating, for tests that don't look at its load.
pub fn finding(rating: Rating) -> Finding {
  :checked(Checked { check: :end, load: Forces { thrust: 0.0, mx: 0.0, my: 0.0 }, rating })
}

// The section that the fiber model's `channel` describes.
pub fn channel_section() -> Section { channel_like(fiber_model.channel()) }

// The channel's outline, with a model's bars and materials.
pub fn channel_like(model: fiber_model.Model) -> Section {
  outline = Outline(points(fiber_model.channel_corners))
  layout = Layout { outline, bars: points(model.bars), cover: 30 }
  concrete = Concrete(knots(model.concrete), model.squash_strain)
  Section(layout, 25, concrete, Steel(knots(model.steel)))
}

// The channel, with curves that fall.
pub type Weakening = gently | to_a_fifth | then_recovers | steel_dips | steel_necks

pub fn Weakening.model(self) -> fiber_model.Model {
  var model = fiber_model.channel()
  match self {
    :gently => {}
    :to_a_fifth => model.concrete = [(0.0, 0.0), (0.002, 20.0), (0.004, 4.0), (0.006, 4.0)]
    :then_recovers => {
      model.concrete = [(0.0, 0.0), (0.002, 30.0), (0.003, 22.0), (0.009, 36.0)]
      model.squash_strain = 0.009
    }
    :steel_dips => model.steel = [(0.0, 0.0), (0.0025, 500.0), (0.004, 450.0), (0.02, 600.0)]
    :steel_necks => model.steel = [(0.0, 0.0), (0.002, 400.0), (0.005, 550.0), (0.05, 300.0)]
  }

  model
}

// Ordinary shapes and materials, which tests draw columns from.
pub type Shape = rectangle | wall | ell | one_side | one_bar | triangle
pub type Mix = level | straight | block | falling
pub type Bars = plastic | plateau | glass_fiber | strand | upper_yield

pub fn Shape.layout(self) -> Layout {
  (outline, bars) = match self {
    :rectangle => (rectangle(400, 600), points([(60, 60), (340, 540), (340, 60), (60, 540)]))
    :wall => (rectangle(200, 3000), points([(60, 60), (140, 2940), (60, 1500), (140, 60)]))
    :ell => (ell(), points([(50, 50), (550, 150), (550, 50), (50, 550), (150, 550)]))
    :one_side => (rectangle(400, 600), points([(200, 56), (344, 56), (56, 56)]))
    :one_bar => (rectangle(300, 300), points([(60, 60)]))
    :triangle => {
      (Outline(points([(0, 0), (950, 0), (0, 550)])), points([(60, 60), (475, 60), (60, 275)]))
    }
  }

  Layout { outline, bars, cover: 20 }
}

pub fn Mix.concrete(self) -> Concrete {
  Concrete(knots(match self {
    :level => [(0.0, 0.0), (0.002, 20.0), (0.0035, 20.0)]
    :straight => [(0.0, 0.0), (0.001, 20.0)]
    :block => [(0.0, 0.0), (0.0007, 0.0), (0.000701, 25.0), (0.0035, 25.0)]
    :falling => [(0.0, 0.0), (0.001, 22.0), (0.002, 30.0), (0.0038, 25.5)]
  }))
}

pub fn Bars.steel(self) -> Steel {
  Steel(knots(match self {
    :plastic => [(0.0, 0.0), (0.0025, 500.0), (0.05, 500.0)]
    :plateau => [(0.0, 0.0), (0.0021, 420.0), (0.01, 420.0), (0.04, 546.0), (0.1, 588.0)]
    :glass_fiber => [(0.0, 0.0), (0.015, 750.0)]
    :strand => [(0.0, 0.0), (0.008, 1600.0), (0.035, 1860.0)]
    :upper_yield => [(0.0, 0.0), (0.0023, 460.0), (0.003, 420.0), (0.015, 420.0), (0.08, 560.0)]
  }))
}

pub data Specimen { shape: Shape, mix: Mix, bars: Bars }

pub fn Specimen.section(self) -> Section {
  Section(@shape.layout(), 20, @mix.concrete(), @bars.steel())
}

// 1000 points with a peak of 30 MPa, as a testing machine logs them. They're up to 0.05 MPa off: by
// turns up and down if the seed is 0, and otherwise at random.
pub fn measured_concrete(seed: u8) -> Concrete {
  var rng = random.new(u64(seed)), pairs: List<(F64, F64)> = [(0.0, 0.0)]
  for i in 1..=1000 {
    x = 1.75 * F64(i) / 1000.0
    error = if seed == 0 { F64(1 - i % 2 * 2) } else { 2.0 * rng.float() - 1.0 }
    pairs.push((0.002 * x, 60.0 * x / (1.0 + x * x) + 0.05 * error))
  }

  Concrete(knots(pairs), 0.002)
}
