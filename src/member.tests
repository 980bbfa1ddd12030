import ./fiber_model
import ./geometry { Outline, Point }
import ./samples { channel_section, is_near, rectangular_section, without_bars }

fn strut(section: Section, length_x: Length, length_y: Length) -> Strut {
  Strut(samples.member(length_x, length_y), section)
}

fn Strut.limit(self) -> F64 { @buckling_thrust else panic("it has a length") }

test "a rectangle buckles at the lesser of Euler's two loads" {
  // Kxx is 18,750 kNm² for the concrete and 10,053.096 for the bars, and Kyy 6750 and 2513.274.
  section = rectangular_section()
  expect is_near(strut(section, 6000.0, each(0.0, 3000.0)).limit(), 7896.532, 1e-3)
  expect is_near(strut(section, each(0.0, 6000.0), 4000.0).limit(), 5714.053, 1e-3)
}

test "an L buckles diagonally" {
  // About x and y, its second moment is 5786.667e6 mm⁴. About its weak diagonal it's 2880e6 less.
  ell = without_bars(samples.ell())
  expect is_near(strut(ell, 9000.0, 9000.0).limit(), 2125.011, 1e-3)

  // With one length, it's still free to curve the other way, which leaves 4353.303e6 mm⁴.
  expect is_near(strut(ell, 9000.0, 0.0).limit(), 3182.620, 1e-3)
}

test "at half of Euler's load a moment doubles, and one with no length stays" {
  bowed = strut(rectangular_section(), 6000.0, 0.0).bow(7896.532 / 2.0, -100.0, 30.0)
  expect is_near(bowed.mx, -200.0, 1e-3) and bowed.my == 30.0
}

test "a column with no length never bows or buckles" {
  short = strut(channel_section(), each(0.0, 1e-155, 1e-200), 0.0)
  expect short.buckling_thrust is none and short.buckling_ratio(1e12) is none
  expect short.bow(1e12, 3.0, -4.0) == Forces { thrust: 1e12, mx: 3.0, my: -4.0 }
}

type Meters = Int where 0 <= it <= 100
type Percent = Int where 1 <= it <= 99

test "the design moments are those that bend the fiber model to the bow that causes them" (
  length_x: Meters,
  length_y: Meters,
  part: Percent,
  mx: i8,
  my: i8,
) {
  if length_x == 0 or length_y == 0 { return }
  column = strut(channel_section(), F64(length_x) * 1e3, F64(length_y) * 1e3)
  thrust = column.limit() * F64(part) / 100.0
  bowed = column.bow(thrust, F64(mx), F64(my))
  a = (bowed.mx - F64(mx)) / thrust * (pi / F64(length_x)).powi(2)
  b = (bowed.my - F64(my)) / thrust * (pi / F64(length_y)).powi(2)
  resisted = fiber_model.channel().elastic_moments(6000.0, 200_000.0, a, b)

  // The model's squares leave out a little of the concrete's stiffness.
  allowed = 1e-3 * bowed.mx.hypot(bowed.my)
  expect is_near(resisted.0, bowed.mx, allowed) and is_near(resisted.1, bowed.my, allowed)
}

test "a column buckles from the thrust at which its bow runs away" (
  length_x: Meters,
  length_y: Meters,
) {
  if length_x == 0 and length_y == 0 { return }
  column = strut(channel_section(), F64(length_x) * 1e3, F64(length_y) * 1e3)
  for part in [-2.0, 0.0, 0.5, 1.0 - 1e-9, 1.0, 2.0, 1024.0] {
    expect column.buckling_ratio(part * column.limit()) == if part >= 1.0 { part } else { none }
  }

  nearly = (1.0 - 1e-9) * column.limit()
  expect column.bow(nearly, 1.0, 0.0).mx + column.bow(nearly, 0.0, 1.0).my > 1e8
}

test "within rounding of the buckling thrust, a moment never turns round" (length: Meters) {
  if length == 0 { return }
  for outline in [samples.ell(), samples.rectangle(400, 400)] {
    column = strut(without_bars(outline), F64(length) * 1e3, F64(length) * 1e3)
    for below in 1..20 {
      thrust = F64.from_bits(column.limit().bits() - u64(below))
      expect column.buckling_ratio(thrust) is not none or column.bow(thrust, 1.0, 0.0).mx > 1e12
    }
  }
}

test "a slanting sliver buckles under a thrust, and not under a pull" {
  far = 100_000_000 - each(0..100)
  sliver = without_bars(Outline([
    Point { x: -far, y: -far },
    Point { x: far, y: far - 1 },
    Point { x: far - 1, y: far - 2 },
  ]))
  column = strut(sliver, 1000.0, 1000.0)
  expect column.buckling_ratio(1.0) is some(ratio) and ratio > 1.0
  expect column.buckling_ratio(each(0.0, -1.0)) is none
}
