// A building's outline, which has been checked to have a clear inside.
import ./fraction { Fraction }
import ./grid { Point }
import ./region { Region }

// One piece of a building. Its holes are courtyards.
pub data Polygon { shell: List<Point>, holes: List<List<Point>> = [] }

// The region's depth is 1 inside the building, and 0 everywhere else. `first_corner` is the one
// that was drawn first, by which a reviewer can find the building.
pub type Outline {
  pub readonly region: Region,
  pub readonly area: Fraction,
  pub readonly first_corner: Point,
}
  claim @area.is_positive() and @area == @region.area()
  claim has_clear_inside(@region)

pub table Flaw   | message: Str {
  no_area        | "the outline encloses no ground"
  crosses_itself | "the outline crosses itself"
  stray_hole     | "a courtyard sticks out of the building, or overlaps another"
  parts_overlap  | "two parts of the building overlap"
}

pub fn Outline.new(polygons: [Polygon]) -> Outline {
  if polygons.is_empty() { fail Flaw.no_area }

  region = combine(polygons.map(polygon => polygon_region(polygon)), :parts_overlap)
  area = region.area()
  if not area.is_positive() { fail Flaw.no_area }
  Outline { region, area, first_corner: polygons[0].shell[0] }
}

fn polygon_region(polygon: Polygon) -> Region {
  claim if succeeds { has_clear_inside(result) }

  var rings: List<Region> = [ring_region(polygon.shell)]
  for hole in polygon.holes { rings.push(ring_region(hole).reversed()) }
  combine(rings, :stray_hole)
}

fn ring_region(corners: [Point]) -> Region {
  if corners.is_empty() { fail Flaw.no_area }

  region = Region.inside(corners)
  if not has_clear_inside(region) { fail Flaw.crosses_itself }
  region
}

// The parts have been checked already, so one alone needs no more.
fn combine(parts: [Region], flaw: Flaw) -> Region {
  proved require parts.size > 0, has_clear_inside(parts[0])
  claim if succeeds { has_clear_inside(result) }

  region = Region.combined(parts)
  if parts.size > 1 and not has_clear_inside(region) { fail flaw }
  region
}

// Ground at depth d counts d times in the area, and d² times in the area that the region shares
// with itself. Since d² is more than d unless d is 0 or 1, the two are equal just when no ground
// has any other depth. Walls that only touch are allowed, because they leave no ground in doubt.
fn has_clear_inside(region: Region) -> Bool { region.shared_area(region).equals(region.area()) }
