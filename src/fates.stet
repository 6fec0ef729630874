// Decides whether each building is kept, replaced or queued. A group of overlapping buildings is
// settled only if all of it pairs off into matches, and is otherwise queued whole.
import graph
import ./layer { Building, Source }
import ./matching { is_match }
import ./overlaps { Overlap, are_among }
import ./threshold { Threshold }

// `pair` is the position of the match among the overlapping pairs.
pub type Fate = kept | replaced(pair: Size) | queued

// Each list has an item for each building. A group is known by the position of its first building.
pub data Decisions { matches: List<Size?>, groups: List<Size>, fates: List<Fate> }

// A building is only replaced by its match, which is kept.
pub spec fn replaces_only_by_matches(
  buildings: [Building],
  pairs: [Overlap],
  threshold: Threshold,
  fates: [Fate],
) -> Bool {
  every building, fate in fates {
    if fate is :replaced(at) {
      is_match(buildings, pairs, threshold, at)
        and pairs[at].involves(building)
        and fates.get(pairs[at].partner_of(building)) == :kept
    }
  }
}

pub spec fn keeps_no_overlap(pairs: [Overlap], fates: [Fate]) -> Bool {
  every pair in pairs {
    fates.get(pair.one) != :kept or fates.get(pair.other) != :kept
  }
}

// The building's group has an overlap within one volunteer's work, or with an unmatched outline.
pub spec fn needs_review(
  buildings: [Building],
  pairs: [Overlap],
  decisions: Decisions,
  building: Int,
) -> Bool {
  any pair in pairs {
    decisions.groups.get(pair.one) == decisions.groups.get(building)
      and is_unresolved(buildings, decisions.matches, pair)
  }
}

spec fn is_unresolved(buildings: [Building], matches: [Size?], pair: Overlap) -> Bool {
  opaque
  pair.other < min(buildings.size, matches.size)
    and not (buildings[pair.one].source != buildings[pair.other].source
      and matches[pair.one] is not none
      and matches[pair.other] is not none)
}

pub fn decide(
  buildings: [Building],
  pairs: [Overlap],
  threshold: Threshold,
  keep: Source,
) -> Decisions {
  proved require are_among(pairs, buildings.size)
  claim result.fates.size == buildings.size and result.groups.size == buildings.size
  claim replaces_only_by_matches(buildings, pairs, threshold, result.fates)
  claim keeps_no_overlap(pairs, result.fates)
  claim matching.are_the_matches(buildings, pairs, threshold, result.matches)
  claim every building, fate in result.fates {
    (fate is :queued) == needs_review(buildings, pairs, result, building)
  }

  matches = matching.find_matches(buildings, pairs, threshold)
  groups = find_groups(buildings.size, pairs)

  var unsettled = Set<Size>()
  for at, pair in pairs {
    invariant every group in unsettled {
      any earlier in pairs[..at] {
        groups[earlier.one] == group and is_unresolved(buildings, matches, earlier)
      }
    }

    invariant every earlier in pairs[..at] {
      if is_unresolved(buildings, matches, earlier) { unsettled.has(groups[earlier.one]) }
    }

    if is_in_doubt(buildings, matches, pair) { unsettled.add(groups[pair.one]) }
  }

  fates = List<Fate>.filled_by(buildings.size, building => {
    if unsettled.has(groups[building]) { return :queued }
    at = matches[building] else return :kept
    if buildings[building].source == keep { :kept } else { :replaced(at) }
  })

  Decisions { matches, groups, fates }
}

// Two outlines that have other matches may overlap, as when a row is traced a little to one side.
fn is_in_doubt(buildings: [Building], matches: [Size?], pair: Overlap) -> Bool {
  proved require pair.other < buildings.size, matches.size == buildings.size
  claim result == is_unresolved(buildings, matches, pair)

  buildings[pair.one].source == buildings[pair.other].source
    or matches[pair.one] is none
    or matches[pair.other] is none
}

fn find_groups(count: Size, pairs: [Overlap]) -> List<Size> {
  proved require are_among(pairs, count)
  claim result.size == count
  claim every pair in pairs { result[pair.one] == result[pair.other] }

  var sets = graph.UnionFind.new()
  for pair in pairs { _ = sets.union(pair.one, pair.other) }
  sets.labels(count)
}
