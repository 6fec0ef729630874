// Sorts the buildings into groups, and gives each its fate: kept, replaced or queued. A group of
// overlapping buildings is queued whole, unless all of it pairs off into duplicates. A sliver
// doesn't join buildings into a group, unless both would be kept.
import graph
import ./layer { Building, Source }
import ./matching { is_match }
import ./overlaps { Overlap, are_among }
import ./slivers { SliverArea, is_sliver }
import ./threshold { Threshold }

// `pair` is the position of the match among the overlapping pairs.
pub type Fate = kept | replaced(pair: Size) | queued

// `joins` says of each pair whether it joins its buildings into a group. The other lists have an
// item for each building. A group is known by the position of its first building.
pub data Sorting { matches: List<Size?>, joins: List<Bool>, groups: List<Size>, fates: List<Fate> }

// A building is only replaced by its match, which is kept.
pub spec fn replaces_only_by_matches(
  buildings: [Building],
  pairs: [Overlap],
  threshold: Threshold,
  fates: [Fate],
) -> Bool {
  every building, fate in fates {
    if fate is :replaced(at) {
      is_match(buildings, pairs, threshold, at)
        and pairs[at].involves(building)
        and fates.get(pairs[at].partner_of(building)) == :kept
    }
  }
}

pub spec fn keeps_no_overlap(pairs: [Overlap], fates: [Fate]) -> Bool {
  every pair in pairs {
    fates.get(pair.one) != :kept or fates.get(pair.other) != :kept
  }
}

// A chain of joining overlaps leads from `a` to `b`. It either does without the last pair, or goes
// through it one way or the other.
pub spec fn are_chained(pairs: [Overlap], joins: [Bool], a: Int, b: Int) -> Bool {
  last = pairs.last() else return a == b
  rest = pairs[..pairs.size - 1]
  if joins.get(rest.size) != true { return are_chained(rest, joins, a, b) }

  are_chained(rest, joins, a, b)
    or (are_chained(rest, joins, a, last.one) and are_chained(rest, joins, last.other, b))
    or (are_chained(rest, joins, a, last.other) and are_chained(rest, joins, last.one, b))
}

pub spec fn are_the_groups(pairs: [Overlap], joins: [Bool], groups: [Size]) -> Bool {
  opaque
  every a, group in groups {
    every b, other_group in groups { (group == other_group) == are_chained(pairs, joins, a, b) }
  }
}

// The building's group has an overlap within one volunteer's work, or with an unmatched outline.
pub spec fn needs_review(
  buildings: [Building],
  pairs: [Overlap],
  sorting: Sorting,
  building: Int,
) -> Bool {
  any pair in pairs {
    sorting.groups.get(pair.one) == sorting.groups.get(building)
      and sorting.groups.get(pair.other) == sorting.groups.get(building)
      and is_unresolved(buildings, sorting.matches, pair)
  }
}

spec fn is_unresolved(buildings: [Building], matches: [Size?], pair: Overlap) -> Bool {
  opaque
  pair.other < min(buildings.size, matches.size)
    and not (buildings[pair.one].source != buildings[pair.other].source
      and matches[pair.one] is not none
      and matches[pair.other] is not none)
}

// The groups and the fates are those that follow from the sorting's own `joins`.
pub spec fn follows_joins(
  buildings: [Building],
  pairs: [Overlap],
  keep: Source,
  sorting: Sorting,
) -> Bool {
  opaque
  sorting.matches.size == buildings.size
    and sorting.groups.size == buildings.size
    and sorting.fates.size == buildings.size
    and are_the_groups(pairs, sorting.joins, sorting.groups)
    and every building, fate in sorting.fates {
      (fate is :kept)
        == (not needs_review(buildings, pairs, sorting, building)
          and (sorting.matches[building] is none or buildings[building].source == keep))
    }
}

// Every overlap joins, apart from slivers. One of those joins just when both of its buildings would
// be kept in a draft where none did.
pub spec fn are_the_joins(
  buildings: [Building],
  pairs: [Overlap],
  threshold: Threshold,
  keep: Source,
  sliver: Int,
  sorting: Sorting,
) -> Bool {
  opaque
  any draft: Sorting {
    follows_joins(buildings, pairs, keep, draft)
      and draft.matches == sorting.matches
      and every at, pair in pairs {
        is_slight = is_sliver(buildings, pairs, threshold, sliver, at)
        are_kept = draft.fates.get(pair.one) == :kept and draft.fates.get(pair.other) == :kept
        draft.joins.get(at) == (not is_slight)
          and sorting.joins.get(at) == (not is_slight or are_kept)
      }
  }
}

pub fn sort_buildings(
  buildings: [Building],
  pairs: [Overlap],
  threshold: Threshold,
  keep: Source,
  sliver: SliverArea,
) -> Sorting {
  proved require are_among(pairs, buildings.size)
  claim result.fates.size == buildings.size and result.groups.size == buildings.size
  claim replaces_only_by_matches(buildings, pairs, threshold, result.fates)
  claim every building, fate in result.fates {
    if fate is :replaced(_) { buildings[building].source != keep }
  }

  claim keeps_no_overlap(pairs, result.fates)
  claim result.joins.size == pairs.size
  claim are_the_joins(buildings, pairs, threshold, keep, sliver, result)
  claim are_the_groups(pairs, result.joins, result.groups)
  claim every at, pair in pairs {
    if not is_sliver(buildings, pairs, threshold, sliver, at) {
      result.joins[at] and result.groups[pair.one] == result.groups[pair.other]
    }
  }

  claim every building, fate in result.fates {
    if every pair in pairs { not pair.involves(building) } { fate is :kept }
  }

  claim matching.are_the_matches(buildings, pairs, threshold, result.matches)
  claim every building, fate in result.fates {
    (fate is :queued) == needs_review(buildings, pairs, result, building)
  }

  matches = matching.find_matches(buildings, pairs, threshold)
  joins = slivers.find_slivers(pairs, matches, sliver).map(is_slight => not is_slight)
  draft = sort_by_groups(buildings, pairs, matches, joins, keep)
  if not pairs.any(pair => draft.keeps_both(pair)) { return draft }

  // No ground may be merged twice, so a sliver between two kept buildings joins them after all.
  // That queues their groups, and keeps nothing new, so once is enough.
  more_joins = List.filled_by(pairs.size, at => joins[at] or draft.keeps_both(pairs[at]))
  sorting = sort_by_groups(buildings, pairs, matches, more_joins, keep)
  proof more_joins_queue_no_less(buildings, pairs, draft, sorting)
  sorting
}

fn Sorting.keeps_both(self, pair: Overlap) -> Bool {
  @fates[pair.one] is :kept and @fates[pair.other] is :kept
}

fn sort_by_groups(
  buildings: [Building],
  pairs: [Overlap],
  matches: [Size?],
  joins: [Bool],
  keep: Source,
) -> Sorting {
  proved require are_among(pairs, buildings.size)
  proved require matches.size == buildings.size, joins.size == pairs.size
  claim result.matches == matches and result.joins == joins
  claim result.fates.size == buildings.size and result.groups.size == buildings.size
  claim follows_joins(buildings, pairs, keep, result)
  claim are_the_groups(pairs, result.joins, result.groups)
  claim every at, pair in pairs {
    if result.joins[at] { result.groups[pair.one] == result.groups[pair.other] }
  }

  claim every building, fate in result.fates {
    (fate is :queued) == needs_review(buildings, pairs, result, building)
  }

  claim every building, fate in result.fates {
    match fate {
      :kept => result.matches[building] is none or buildings[building].source == keep
      :replaced(at) => result.matches[building] == at and buildings[building].source != keep
      :queued => any pair in pairs { pair.involves(building) }
    }
  }

  groups = find_groups(buildings.size, pairs, joins)

  var queued_groups = Set<Size>()
  for at, pair in pairs {
    invariant every group in queued_groups {
      any earlier in pairs[..at] {
        groups[earlier.one] == group
          and groups[earlier.other] == group
          and is_unresolved(buildings, matches, earlier)
      }
    }

    invariant every earlier in pairs[..at] {
      if groups[earlier.one] == groups[earlier.other]
          and is_unresolved(buildings, matches, earlier) {
        queued_groups.has(groups[earlier.one])
      }
    }

    if pair.is_in_one_group(groups) and is_in_doubt(buildings, matches, pair) {
      queued_groups.add(groups[pair.one])
    }
  }

  fates = List<Fate>.filled_by(buildings.size, building => {
    if queued_groups.has(groups[building]) { return :queued }
    at = matches[building] else return :kept
    if buildings[building].source == keep { :kept } else { :replaced(at) }
  })

  Sorting { matches, joins, groups, fates }
}

// Two outlines that have other matches may overlap, as when a row is traced a little to one side.
fn is_in_doubt(buildings: [Building], matches: [Size?], pair: Overlap) -> Bool {
  proved require pair.other < buildings.size, matches.size == buildings.size
  claim result == is_unresolved(buildings, matches, pair)

  buildings[pair.one].source == buildings[pair.other].source
    or matches[pair.one] is none
    or matches[pair.other] is none
}

fn find_groups(count: Size, pairs: [Overlap], joins: [Bool]) -> List<Size> {
  proved require are_among(pairs, count), joins.size == pairs.size
  claim result.size == count
  claim every at, pair in pairs {
    if joins[at] { result[pair.one] == result[pair.other] }
  }

  claim are_the_groups(pairs, joins, result)
  claim every building in 0..count {
    if every pair in pairs { not pair.involves(building) } {
      every other in 0..count {
        if result[other] == result[building] { other == building }
      }
    }
  }

  var sets = graph.UnionFind.new()
  for at, pair in pairs {
    invariant every a in 0..count {
      every b in 0..count {
        (sets.smallest_in_set(a) == sets.smallest_in_set(b))
          == are_chained(pairs[..at], joins, a, b)
      }
    }

    if joins[at] { _ = sets.union(pair.one, pair.other) }
  }

  sets.labels(count)
}

proof fn a_chain_needs_an_overlap(pairs: [Overlap], joins: [Bool], a: Int, b: Int) {
  about are_chained(pairs, joins, a, b)
  claim if every pair in pairs { not pair.involves(a) } {
    are_chained(pairs, joins, a, b) == (a == b)
  }
}

proof fn more_joins_break_no_chain(pairs: [Overlap], joins: [Bool], more: [Bool]) {
  require every at, is_join in joins {
    if is_join { more.get(at) == true }
  }

  claim every a: Int {
    every b: Int {
      if are_chained(pairs, joins, a, b) { are_chained(pairs, more, a, b) }
    }
  }

  if pairs.size > 0 {
    more_joins_break_no_chain(pairs[..pairs.size - 1], joins, more)
  }
}

proof fn more_joins_queue_no_less(
  buildings: [Building],
  pairs: [Overlap],
  draft: Sorting,
  later: Sorting,
) {
  require draft.groups.size == buildings.size, later.groups.size == buildings.size
  require are_the_groups(pairs, draft.joins, draft.groups),
    are_the_groups(pairs, later.joins, later.groups)
  require draft.matches == later.matches
  require every at, is_join in draft.joins {
    if is_join { later.joins.get(at) == true }
  }

  claim every building in 0..buildings.size {
    if needs_review(buildings, pairs, draft, building) {
      needs_review(buildings, pairs, later, building)
    }
  }

  more_joins_break_no_chain(pairs, draft.joins, later.joins)
}
