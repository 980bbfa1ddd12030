// Whether bars of a given size fit where the engineer put them.
import math { pi }
import ./geometry { Edge, Outline, Point }

// A Millimeters' `units` are the micrometers that the geometry uses.
pub type Millimeters = Decimal(3)
pub type Diameter = Millimeters where 0 < it <= 100_000, "must be above 0, and at most 100,000 mm"
pub type Cover = Millimeters where 0 <= it <= 100_000, "must be from 0 to 100,000 mm"

// In mm².
pub fn area_of_bar(diameter: Diameter) -> F64 { pi * F64(diameter) * F64(diameter) / 4.0 }

// `bars` has each bar's center. `cover` is measured from a bar's surface.
pub data Layout { outline: Outline, bars: List<Point>, cover: Cover }

// Bars and edges are numbered from 1.
pub type Fault = outside | lacks_cover(edge: Int) | overlaps(bar: Int)
pub data Misfit { bar: Int, fault: Fault }

// Whether the bar's cover is more than 2 micrometers short at some point of the edge.
spec fn Layout.is_too_near(self, edge: Edge, center: Point, diameter: Diameter) -> Bool {
  kept_clear = diameter.units + 2 * (@cover.units - 2)
  kept_clear > 0
    and any part: Int, whole: Int { edge.is_in_circle_at(part, whole, center, kept_clear) }
}

// Whether two bars overlap by more than 2 micrometers.
spec fn overlap(center: Point, other: Point, diameter: Diameter) -> Bool {
  x = other.x - center.x
  y = other.y - center.y
  diameter.units > 2 and x * x + y * y < (diameter.units - 2) * (diameter.units - 2)
}

// The rule for a bar: its center is in the concrete, it's not too near any edge, and it overlaps no
// other bar.
pub spec fn Layout.fits(self, index: Int, diameter: Diameter) -> Bool {
  center = @bars.get(index) else return false
  is_covered = every edge in @outline.edges { not @is_too_near(edge, center, diameter) }
  is_apart = every other_index, other in @bars {
    other_index == index or not overlap(center, other, diameter)
  }

  @outline.surrounds(center) and is_covered and is_apart
}

// Whether the bar has that fault, with the edge or the other bar that it names, and none that comes
// before it: outside, then cover, then overlap.
pub spec fn Layout.is_first_fault(self, index: Int, diameter: Diameter, fault: Fault) -> Bool {
  center = @bars.get(index) else return false
  match fault {
    :outside => not @outline.surrounds(center)
    :lacks_cover(number) => {
      edge = @outline.edges.get(number - 1) else return false
      @outline.surrounds(center) and @is_too_near(edge, center, diameter)
    }
    :overlaps(number) => {
      other = @bars.get(number - 1) else return false
      is_covered = every edge in @outline.edges { not @is_too_near(edge, center, diameter) }
      is_another = number - 1 != index
      @outline.surrounds(center) and is_covered and is_another and overlap(center, other, diameter)
    }
  }
}

// In micrometers. Rounding moves a position by up to 0.71, so a gap can shrink by twice that.
const allowance = 2

// Returns the first thing that's wrong with a bar.
fn Layout.fault(self, index: Size, diameter: Diameter) -> Fault? {
  require index < @bars.size

  claim (result is none) == @fits(index, diameter)
  claim if result is some(fault) { @is_first_fault(index, diameter, fault) }

  center = @bars[index]
  if not @outline.contains(center) { return :outside }

  with_cover = diameter.units + 2 * (@cover.units - allowance)
  if with_cover > 0 {
    too_near = @outline.edges.find_where(edge => edge.enters_circle(center, with_cover))
    if too_near is some(edge_index) { return :lacks_cover(edge_index + 1) }
  }

  spacing = max(diameter.units - allowance, 0)
  for other_index, other in @bars {
    if other_index != index and center.distance_squared(other) < spacing * spacing {
      return :overlaps(other_index + 1)
    }
  }

  none
}

pub fn Layout.misfits(self, diameter: Diameter) -> List<Misfit> {
  // Every bar that breaks the rule is named by its number, and no other bar is.
  claim every index in 0..@bars.size {
    @fits(index, diameter) or any misfit in result { misfit.bar == index + 1 }
  }

  claim every misfit in result {
    1 <= misfit.bar <= @bars.size and not @fits(misfit.bar - 1, diameter)
  }

  // Each refusal gives a true reason, and a bar is listed once, in the bars' order.
  claim every misfit in result { @is_first_fault(misfit.bar - 1, diameter, misfit.fault) }
  claim every j in 0..result.size {
    every i in 0..j { result[i].bar < result[j].bar }
  }

  var misfits = List<Misfit>()
  for index in 0..@bars.size {
    if @fault(index, diameter) is some(fault) { misfits.push(Misfit { bar: index + 1, fault }) }
  }

  misfits
}
