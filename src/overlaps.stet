// Finds the pairs of buildings that stand on some of the same ground.
import ./fraction { Fraction }
import ./grid
import ./layer { Building }

// `one` and `other` are positions in the list of buildings, and may be by the same volunteer.
// `score` is the shared area divided by the area that the two cover together.
pub type Overlap {
  pub readonly one: Size,
  pub readonly other: Size,
  pub readonly shared: Fraction,
  pub readonly score: Fraction,
}
  claim @one < @other

  // Buildings that share only a wall never make a pair, so they can't be matched or grouped.
  claim @shared.is_positive()

pub fn Overlap.involves(self, building: Int) -> Bool { @one == building or @other == building }

pub fn Overlap.partner_of(self, building: Int) -> Size {
  if building == @one { @other } else { @one }
}

pub spec fn are_among(overlaps: [Overlap], count: Int) -> Bool {
  every pair in overlaps { pair.other < count }
}

pub fn find_overlaps(buildings: [Building]) -> List<Overlap> {
  claim are_among(result, buildings.size)

  var overlaps = List<Overlap>()
  for one, neighbors in grid.find_neighbors(buildings.map(each => each.outline.region.bounds)) {
    for other in neighbors {
      if other <= one { continue }

      a = buildings[one].outline
      b = buildings[other].outline
      shared = a.region.shared_area(b.region)
      if shared.is_positive() {
        overlaps.push(Overlap { one, other, shared, score: score_of(shared, a.area, b.area) })
      }
    }
  }

  overlaps
}

pub fn score_of(shared: Fraction, area: Fraction, other_area: Fraction) -> Fraction {
  shared.divided_by(area.plus(other_area).minus(shared))
}
