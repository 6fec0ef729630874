// Exact areas of regions, and of the ground that they share.
//
// By the shoelace formula, an area is a sum over the walls around it, and part of a wall adds its
// share of that wall's term. The ground that two regions share is surrounded by the parts of each
// one's walls that lie inside the other, so it's enough to find how much of each wall that is.
//
// Walls often meet at a corner or run along each other. To leave no such cases, one region is
// treated as nudged by (e, e²), where e is positive and smaller than any distance on the map. That
// settles which side everything is on, and changes no area.
import ./fraction { Fraction }
import ./grid { Bounds, Point }

// The region is on the left, going from `start` to `end`.
data Wall { start: Point, end: Point }

// A point's depth is how many times the walls go around it, counterclockwise. In a proper outline
// that's 1 inside and 0 outside.
pub type Region { walls: List<Wall>, pub readonly bounds: Bounds }
  claim every wall in @walls { @bounds.contains(wall.bounds()) }

// Returns the region inside these corners, whichever way around they're listed.
pub fn Region.inside(corners: [Point]) -> Region {
  require corners.size > 0

  walls = List.filled_by(corners.size, at => {
    Wall { start: corners[at], end: corners[(at + 1) % corners.size] }
  })

  region = Region {
    walls: walls.filter(wall => wall.start != wall.end),
    bounds: Bounds.around(walls.map(wall => wall.bounds())),
  }

  if region.area().is_positive() { region } else { region.reversed() }
}

// Returns the same walls facing the other way, as those of a hole do.
pub fn Region.reversed(self) -> Region {
  Region { walls: @walls.map(wall => Wall { start: wall.end, end: wall.start }), bounds: @bounds }
}

// Returns one region with all the walls of `parts`, so that their depths add up.
pub fn Region.combined(parts: [Region]) -> Region {
  require parts.size > 0
  claim if parts.size == 1 { identical(result, parts[0]) }

  Region {
    walls: parts.flat_map(part => part.walls),
    bounds: Bounds.around(parts.map(part => part.bounds)),
  }
}

pub fn Region.area(self) -> Fraction { Fraction.sum(@walls.map(wall => wall.shoelace_term())) }

// Each piece of ground counts as many times as the product of its two depths.
pub fn Region.shared_area(self, other: Region) -> Fraction {
  claim if not @bounds.touches(other.bounds) { result.numerator.value() == 0 }

  @terms_inside(other, :forward).plus(other.terms_inside(self, :back))
}

// Adds up the shoelace terms for the parts of this region's walls that are inside `other`.
fn Region.terms_inside(self, other: Region, nudge: Nudge) -> Fraction {
  claim if not @bounds.touches(other.bounds) { result.numerator.value() == 0 }

  var terms = List<Fraction>()
  for wall in @walls {
    var passage = Passage {}
    passage.add(wall, other, nudge)
    if passage.start_depth == 0 and passage.crossings.is_empty() { continue }
    terms.push(wall.shoelace_term().times(passage.mean_depth()))
  }

  Fraction.sum(terms)
}

// Returns the area of the ground that's in at least one of the regions, none of which may have a
// depth other than 0 or 1. That ground is surrounded by the parts of walls that are inside no other
// region. Each region is nudged further than those before it.
pub fn covered_area(regions: [Region]) -> Fraction {
  var terms = List<Fraction>()
  for at, neighbors in grid.find_neighbors(regions.map(region => region.bounds)) {
    for wall in regions[at].walls {
      var passage = Passage {}
      for other in neighbors {
        passage.add(wall, regions[other], if at > other { :forward } else { :back })
      }

      terms.push(wall.shoelace_term().times(passage.share_outside()))
    }
  }

  Fraction.sum(terms)
}

// Which way something is nudged, as seen from what it's compared with.
table Nudge | sign: Int {
  forward   | 1
  back      | -1
}

fn Nudge.opposite(self) -> Nudge {
  if self is :forward { :back } else { :forward }
}

// How the depth of other regions changes along a wall.
data Passage { start_depth: Int = 0, crossings: List<Crossing> = [] }

// `along` is between 0, at the wall's start, and 1, at its end.
data Crossing { along: Fraction, depth_change: Int }

// Adds the way of `wall` through `region`.
fn Passage.add(edit self, wall: Wall, region: Region, nudge: Nudge) {
  if not wall.bounds().touches(region.bounds) { return }

  for other in region.walls {
    @start_depth += other.turns_around(wall.start, nudge)
    if not wall.crosses(other, nudge) { continue }

    depth_change = if other.has_on_left(wall.end, nudge) { 1 } else { -1 }
    before = other.leftward_offset(wall.start).abs()
    after = other.leftward_offset(wall.end).abs()

    // Most crossings are at one end of the wall, where they need no fraction.
    if before == 0 {
      @start_depth += depth_change
    } else if after != 0 {
      @crossings.push(Crossing { along: Fraction(before, before + after), depth_change })
    }
  }
}

fn Passage.mean_depth(self) -> Fraction {
  changes = @crossings.map(crossing => {
    end = Fraction.whole(1)
    if crossing.depth_change > 0 { end.minus(crossing.along) } else { crossing.along.minus(end) }
  })

  Fraction.whole(@start_depth).plus(Fraction.sum(changes))
}

// Returns how much of the wall is at depth 0.
fn Passage.share_outside(take self) -> Fraction {
  @crossings.sort_with((a, b) => a.along.is_less_than(b.along))
  var stretches = List<Fraction>(), reached = Fraction.whole(0), depth = @start_depth
  for crossing in @crossings {
    if depth == 0 { stretches.push(crossing.along.minus(reached)) }
    reached = crossing.along
    depth += crossing.depth_change
  }

  if depth == 0 { stretches.push(Fraction.whole(1).minus(reached)) }
  Fraction.sum(stretches)
}

fn Wall.bounds(self) -> Bounds { Bounds.between(@start, @end) }

fn Wall.shoelace_term(self) -> Fraction { Fraction(@leftward_offset(Point { x: 0, y: 0 }), 2) }

// Returns how far `point` is to the left of the wall's line, times the wall's length.
fn Wall.leftward_offset(self, point: Point) -> i128 {
  i128(@end.x - @start.x) * (point.y - @start.y) - i128(@end.y - @start.y) * (point.x - @start.x)
}

fn Wall.has_on_left(self, point: Point, nudge: Nudge) -> Bool {
  offset = @leftward_offset(point)
  if offset != 0 { return offset > 0 }

  // The nudge by e along x decides, unless the wall runs that way. Then the one by e² does.
  lean = if @start.y != @end.y { @start.y - @end.y } else { @end.x - @start.x }
  lean * nudge.sign > 0
}

fn Wall.crosses(self, other: Wall, nudge: Nudge) -> Bool {
  @bounds().touches(other.bounds())
    and other.separates(self, nudge)
    and @separates(other, nudge.opposite())
}

fn Wall.separates(self, other: Wall, nudge: Nudge) -> Bool {
  @has_on_left(other.start, nudge) != @has_on_left(other.end, nudge)
}

// Returns 1 if the wall goes up across the ray from `point` to the right, -1 if it goes down across
// it, and otherwise 0. Over a region's walls, these add up to the point's depth.
fn Wall.turns_around(self, point: Point, nudge: Nudge) -> Int {
  highest_below = if nudge is :forward { point.y } else { point.y - 1 }
  if @start.y <= highest_below < @end.y and @has_on_left(point, nudge) { return 1 }
  if @end.y <= highest_below < @start.y and not @has_on_left(point, nudge) { return -1 }
  0
}
