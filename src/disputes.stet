// Describes a group that needs review: what kind of disagreement it is, and how large.
import ./fraction { Fraction }
import ./layer { Building }
import ./overlaps { Overlap }
import ./region
import ./threshold { Threshold }

// `split` is one building drawn as several, such as a terrace.
pub type Kind = split | conflict

// `disputed` is the area of the ground that only one of the volunteers drew as building.
pub data Dispute { members: List<Size>, kind: Kind, disputed: Fraction }

// `pairs` are the overlaps within the group.
pub fn describe(
  buildings: [Building],
  members: [Size],
  pairs: [Overlap],
  threshold: Threshold,
) -> Dispute {
  claim result.members == members

  firsts = members.filter(at => buildings[at].source == :first)
  seconds = members.filter(at => buildings[at].source == :second)
  is_split = is_drawn_as(buildings, firsts, seconds, pairs, threshold)
    or is_drawn_as(buildings, seconds, firsts, pairs, threshold)

  by_either = covered_area(buildings, members)
  only_second = by_either.minus(covered_area(buildings, firsts))
  only_first = by_either.minus(covered_area(buildings, seconds))
  Dispute {
    members,
    kind: if is_split { :split } else { :conflict },
    disputed: only_first.plus(only_second),
  }
}

fn covered_area(buildings: [Building], members: [Size]) -> Fraction {
  region.covered_area(members.map(at => buildings[at].outline.region))
}

// Returns true if `wholes` is one outline, and the pieces together meet the threshold against it.
// Enough of each piece has to lie inside it too, or a neighbor that it grazes would count as one.
fn is_drawn_as(
  buildings: [Building],
  wholes: [Size],
  pieces: [Size],
  pairs: [Overlap],
  threshold: Threshold,
) -> Bool {
  [whole] = wholes else return false
  if pieces.size < 2 or not pairs.all(pair => pair.involves(whole)) { return false }

  piece_areas = pairs.map(pair => buildings[pair.partner_of(whole)].outline.area)
  for at, pair in pairs {
    if not threshold.is_met_by(pair.shared.divided_by(piece_areas[at])) { return false }
  }

  shared = Fraction.sum(pairs.map(pair => pair.shared))
  pieces_area = Fraction.sum(piece_areas)
  threshold.is_met_by(overlaps.score_of(shared, buildings[whole].outline.area, pieces_area))
}
