// Finds the pairs of buildings that stand on some of the same ground.
import ./fraction { Fraction }
import ./grid
import ./layer { Building }
import ./outline { Outline }

// `one` and `other` are positions in the list of buildings, and may be by the same volunteer.
// `score` is the shared area divided by the area that the two cover together.
pub type Overlap {
  pub readonly one: Size,
  pub readonly other: Size,
  pub readonly shared: Fraction,
  pub readonly score: Fraction,
}
  claim @one < @other

  // Buildings that share only a wall never make a pair, so they can't be matched or grouped.
  claim @shared.is_positive()

pub fn Overlap.involves(self, building: Int) -> Bool { @one == building or @other == building }

pub fn Overlap.partner_of(self, building: Int) -> Size {
  if building == @one { @other } else { @one }
}

// `groups` has each building's group. Only a sliver can lie between two.
pub fn Overlap.is_in_one_group(self, groups: [Size]) -> Bool { groups[@one] == groups[@other] }

pub spec fn are_among(overlaps: [Overlap], count: Int) -> Bool {
  every pair in overlaps { pair.other < count }
}

// No pair has both of its buildings among these positions.
pub spec fn has_no_pair_within(overlaps: [Overlap], positions: [Size]) -> Bool {
  every pair in overlaps { not positions.has(pair.one) or not positions.has(pair.other) }
}

// This is about any two outlines, however far apart, and doesn't depend on what a search finds.
pub spec fn share_ground(a: Outline, b: Outline) -> Bool {
  opaque
  a.region.shared_area(b.region) returns _ and a.region.shared_area(b.region).is_positive()
}

// No two of the buildings at these positions share any ground.
pub spec fn stand_apart(buildings: [Building], positions: [Size]) -> Bool {
  every one in positions {
    every other in positions {
      if one < other < buildings.size {
        not share_ground(buildings[one].outline, buildings[other].outline)
      }
    }
  }
}

// `overlaps` has each two buildings that share ground, once, with their own area and score.
pub spec fn are_the_overlaps(buildings: [Building], overlaps: [Overlap]) -> Bool {
  is_in_order(overlaps)
    and (every pair in overlaps { pair.is_measured_from(buildings) })
    and every other in 0..buildings.size {
      every one in 0..other {
        if share_ground(buildings[one].outline, buildings[other].outline) {
          has_pair(overlaps, one, other)
        }
      }
    }
}

pub spec fn has_pair(overlaps: [Overlap], one: Int, other: Int) -> Bool {
  any pair in overlaps { pair.one == one and pair.other == other }
}

// The order is strict, so no pair is listed twice.
spec fn is_in_order(overlaps: [Overlap]) -> Bool {
  every later, pair in overlaps {
    every earlier in 0..later { overlaps[earlier].is_before(pair.one, pair.other) }
  }
}

spec fn Overlap.is_before(self, one: Int, other: Int) -> Bool {
  @one < one or (@one == one and @other < other)
}

spec fn Overlap.is_measured_from(self, buildings: [Building]) -> Bool {
  opaque
  if @other >= buildings.size { return false }

  a = buildings[@one].outline
  b = buildings[@other].outline
  a.region.shared_area(b.region) returns _
    and a.region.shared_area(b.region) == @shared
    and is_score(@score, @shared, a.area, b.area)
}

pub fn find_overlaps(buildings: [Building]) -> List<Overlap> {
  claim are_among(result, buildings.size)
  claim are_the_overlaps(buildings, result)
  claim every pair in result {
    share_ground(buildings[pair.one].outline, buildings[pair.other].outline)
  }

  rectangles = buildings.map(each => each.outline.region.bounds)
  var overlaps = List<Overlap>()
  for one, neighbors in grid.find_neighbors(rectangles) {
    invariant is_in_order(overlaps)
    invariant every pair in overlaps {
      pair.one < one and pair.other < buildings.size and pair.is_measured_from(buildings)
    }

    invariant every other in 0..buildings.size {
      every done in 0..min(one, other) {
        if share_ground(buildings[done].outline, buildings[other].outline) {
          has_pair(overlaps, done, other)
        }
      }
    }

    prove every other in 0..buildings.size {
      if other > one and share_ground(buildings[one].outline, buildings[other].outline) {
        neighbors.has(other)
      }
    } by {
      only_neighbors_share_ground(buildings[one].outline, buildings[other].outline)
    }

    overlaps.append(overlaps_with_later(buildings, one, neighbors))
  }

  overlaps
}

fn overlaps_with_later(buildings: [Building], one: Size, neighbors: [Size]) -> List<Overlap> {
  proved require neighbors.strictly_sorted((a, b) => a < b)
  claim is_in_order(result)
  claim every pair in result {
    pair.one == one and pair.other < buildings.size and pair.is_measured_from(buildings)
  }

  claim every other in neighbors {
    if one < other < buildings.size
        and share_ground(buildings[one].outline, buildings[other].outline) {
      has_pair(result, one, other)
    }
  }

  var overlaps = List<Overlap>()
  for at, other in neighbors {
    invariant every pair in overlaps {
      pair.one == one
        and pair.other < buildings.size
        and pair.is_measured_from(buildings)
        and at > 0
        and pair.other <= neighbors[at - 1]
    }

    if one < other and measure(buildings, one, other) is some(pair) { overlaps.push(pair) }
  }

  overlaps
}

fn measure(buildings: [Building], one: Size, other: Size) -> Overlap? {
  proved require one < other
  claim other < buildings.size
  claim (result is not none) == share_ground(buildings[one].outline, buildings[other].outline)
  claim if result is some(pair) {
    pair.one == one and pair.other == other and pair.is_measured_from(buildings)
  }

  a = buildings[one].outline
  b = buildings[other].outline
  shared = a.region.shared_area(b.region)
  if not shared.is_positive() { return none }
  Overlap { one, other, shared, score: score_of(shared, a.area, b.area) }
}

proof fn only_neighbors_share_ground(a: Outline, b: Outline) {
  claim if share_ground(a, b) { b.region.bounds.touches(a.region.bounds) }
}

// score = shared / (area + other_area - shared), multiplied out by all the denominators.
pub spec fn is_score(
  score: Fraction,
  shared: Fraction,
  area: Fraction,
  other_area: Fraction,
) -> Bool {
  opaque
  (s, t) = (shared.numerator.value(), shared.denominator.value())
  (a, b) = (area.numerator.value(), area.denominator.value())
  (c, d) = (other_area.numerator.value(), other_area.denominator.value())
  score.equals_ratio(s * b * d, a * d * t + c * b * t - s * b * d)
}

pub fn score_of(shared: Fraction, area: Fraction, other_area: Fraction) -> Fraction {
  claim is_score(result, shared, area, other_area)

  both = area.plus(other_area)
  covered = both.minus(shared)
  score = shared.divided_by(covered)

  spec sum = area.numerator.value() * other_area.denominator.value()
    + other_area.numerator.value() * area.denominator.value()
  spec under = area.denominator.value() * other_area.denominator.value()
  spec (s, t) = (shared.numerator.value(), shared.denominator.value())
  proof covered.rewrite_ratio(
    both.numerator.value() * t - s * both.denominator.value(),
    both.denominator.value() * t,
    sum * t - s * under,
    under * t,
  )
  proof score.rewrite_ratio(
    s * covered.denominator.value(),
    t * covered.numerator.value(),
    s * under,
    sum * t - s * under,
  )
  score
}

pub spec fn are_pairs_of(building: Int, pairs: [Overlap], positions: [Size]) -> Bool {
  every at in positions { at < pairs.size and pairs[at].involves(building) }
    and every at, pair in pairs {
      if pair.involves(building) { positions.has(at) }
    }
}

// Returns, for each building, the positions of the pairs that it's in.
pub fn list_pairs_by_building(count: Size, pairs: [Overlap]) -> List<List<Size>> {
  proved require are_among(pairs, count)
  claim result.size == count
  claim every building, own in result { are_pairs_of(building, pairs, own) }

  var by_building = List.filled(count, List<Size>())
  for at, pair in pairs {
    invariant every building, own in by_building { are_pairs_of(building, pairs[..at], own) }

    by_building[pair.one].push(at)
    by_building[pair.other].push(at)
  }

  by_building
}
