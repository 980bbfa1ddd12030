// Whether bars of a given size fit where the engineer put them.
import ./geometry { Outline, Point }

// A Millimeters' `units` are the micrometers that the geometry uses.
pub type Millimeters = Decimal(3)
pub type Diameter = Millimeters where 0 < it <= 100_000, "must be above 0, and at most 100,000 mm"
pub type Cover = Millimeters where 0 <= it <= 100_000, "must be from 0 to 100,000 mm"

// `bars` has each bar's center. `cover` is measured from a bar's surface.
pub data Layout { outline: Outline, bars: List<Point>, cover: Cover }

// Bars and edges are numbered from 1.
pub type Fault = outside | lacks_cover(edge: Int) | overlaps(bar: Int)
pub data Misfit { bar: Int, fault: Fault }

// The rule for a bar: its center is in the concrete, no point of any edge is within the cover of
// its surface, and no other bar's center is within a diameter of its own.
pub spec fn Layout.fits(self, index: Int, diameter: Diameter) -> Bool {
  center = @bars.get(index) else return false
  is_covered = every edge in @outline.edges {
    not any part: Int, whole: Int {
      edge.is_in_circle_at(part, whole, center, diameter.units + 2 * @cover.units)
    }
  }

  is_apart = every other_index, other in @bars {
    x = other.x - center.x
    y = other.y - center.y
    other_index == index or x * x + y * y >= diameter.units * diameter.units
  }

  @outline.contains(center) and is_covered and is_apart
}

// Returns the first thing that's wrong with a bar.
fn Layout.fault(self, index: Size, diameter: Diameter) -> Fault? {
  require index < @bars.size

  claim (result is none) == @fits(index, diameter)

  center = @bars[index]
  if not @outline.contains(center) { return :outside }

  with_cover = diameter.units + 2 * @cover.units
  if @outline.edges.find_where(edge => edge.enters_circle(center, with_cover)) is some(edge_index) {
    return :lacks_cover(edge_index + 1)
  }

  for other_index, other in @bars {
    if other_index != index and center.distance_squared(other) < diameter.units * diameter.units {
      return :overlaps(other_index + 1)
    }
  }

  none
}

pub fn Layout.misfits(self, diameter: Diameter) -> List<Misfit> {
  // Every bar that breaks the rule is named by its number, and no other bar is.
  claim every index in 0..@bars.size {
    @fits(index, diameter) or any misfit in result { misfit.bar == index + 1 }
  }

  claim every misfit in result {
    1 <= misfit.bar <= @bars.size and not @fits(misfit.bar - 1, diameter)
  }

  var misfits = List<Misfit>()
  for index in 0..@bars.size {
    if @fault(index, diameter) is some(fault) { misfits.push(Misfit { bar: index + 1, fault }) }
  }

  misfits
}
