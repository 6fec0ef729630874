// Compares the two volunteers' buildings, and sorts them into the kept, the replaced and the queue.
import ./disputes { Dispute }
import ./fates { Sorting, Fate }
import ./fraction
import ./layer { Building, Source }
import ./matching
import ./overlaps { Overlap, share_ground }
import ./slivers { SliverArea }
import ./threshold { Threshold }

// Buildings are given by their positions in the list that was compared.
pub data Comparison {
  pairs: List<Overlap>,
  sorting: Sorting,
  kept: List<Size>,
  replaced: List<Replacement>,
  queue: List<Dispute>,
}

// `successor` is the kept building that takes this one's place. A duplicate always has one, but a
// building that a reviewer drops has none if no kept one shares its ground.
pub data Replacement { building: Size, successor: Size? }

pub spec fn Comparison.appearances(self, building: Int) -> Int {
  @kept.count(each => each == building)
    + @replaced.count(each => each.building == building)
    + times_queued(@queue, building)
}

pub spec fn Comparison.lists_each_once(self, count: Int) -> Bool {
  every building in 0..count { @appearances(building) == 1 }
}

pub spec fn times_queued(queue: [Dispute], building: Int) -> Int {
  queue.sum(dispute => dispute.members.count(each => each == building))
}

// `members` has every building of one group, and no others.
pub spec fn is_whole_group(groups: [Size], members: [Size]) -> Bool {
  opaque
  members.size > 0
    and (every member in members { member < groups.size })
    and every building, group in groups { members.has(building) == (group == groups[members[0]]) }
}

pub spec fn is_most_disputed_first(queue: [Dispute]) -> Bool {
  every at in 1..queue.size { not queue[at - 1].disputed.is_below(queue[at].disputed) }
}

pub fn compare(
  buildings: [Building],
  threshold: Threshold,
  keep: Source,
  sliver: SliverArea = 0,
) -> Comparison {
  // Every building appears once among the kept, replaced or queued.
  claim result.lists_each_once(buildings.size)

  // The pairs that the claims below speak of are all the overlaps there are.
  claim overlaps.are_the_overlaps(buildings, result.pairs)
  claim overlaps.are_among(result.pairs, buildings.size)

  // A building is only replaced by its match, which is kept.
  claim every each in result.replaced {
    each.successor is some(successor)
      and matching.are_matched(buildings, result.pairs, threshold, each.building, successor)
      and result.kept.has(successor)
  }

  // Of two duplicates, it's the chosen volunteer's that is kept.
  claim every each in result.replaced {
    buildings[each.building].source != keep
      and each.successor is some(successor)
      and buildings[successor].source == keep
  }

  // Slivers are only made to join where they'd be merged, and with an area of 0 there are none.
  claim fates.are_the_joins(buildings, result.pairs, threshold, keep, sliver, result.sorting)
  claim if sliver == 0 {
    every at in 0..result.pairs.size { result.sorting.joins[at] }
  }

  // Whatever the area, it never parts a match, or two buildings that share more than that.
  claim every at, pair in result.pairs {
    if matching.is_match(buildings, result.pairs, threshold, at)
        or not slivers.shares_at_most(pair, sliver) {
      result.sorting.groups[pair.one] == result.sorting.groups[pair.other]
    }
  }

  // Two buildings are in one group just when a chain of joining overlaps leads from one to the
  // other, and each entry in the queue is one group.
  claim fates.are_the_groups(result.pairs, result.sorting.joins, result.sorting.groups)
  claim every dispute in result.queue { is_whole_group(result.sorting.groups, dispute.members) }

  // A building that overlaps nothing is kept, whatever else is on the map.
  claim every building in 0..buildings.size {
    if every pair in result.pairs { not pair.involves(building) } { result.kept.has(building) }
  }

  // No match is missed, and nothing is queued without cause.
  claim matching.are_the_matches(buildings, result.pairs, threshold, result.sorting.matches)
  claim every building in 0..buildings.size {
    (times_queued(result.queue, building) == 1)
      == fates.needs_review(buildings, result.pairs, result.sorting, building)
  }

  // No overlapping pair is left in the merged layer.
  claim overlaps.has_no_pair_within(result.pairs, result.kept)

  // The same two harms, said of the outlines alone: no ground is in the merged layer twice, and
  // no building gives way to one that stands beside it.
  claim overlaps.stand_apart(buildings, result.kept)
  claim every each in result.replaced {
    each.successor is some(successor)
      and share_ground(
        buildings[min(each.building, successor)].outline,
        buildings[max(each.building, successor)].outline,
      )
  }

  // The queue is in order, provided that there's memory enough to compare any two of its areas.
  claim if every a in result.queue {
    every b in result.queue { b.disputed.is_less_than(a.disputed) returns _ }
  } {
    is_most_disputed_first(result.queue)
  }

  pairs = overlaps.find_overlaps(buildings)
  sorting = fates.sort_buildings(buildings, pairs, threshold, keep, sliver)
  var queue = list_disputes(buildings, pairs, sorting, threshold)
  rank(edit queue)
  kept = list_kept(sorting.fates)
  replaced = list_replaced(pairs, sorting.fates)
  Comparison { pairs, sorting, kept, replaced, queue }
}

fn list_kept(all_fates: [Fate]) -> List<Size> {
  claim every building, fate in all_fates {
    result.count(each => each == building) == if fate is :kept { 1 } else { 0 }
  }

  var kept = List<Size>()
  for building, fate in all_fates {
    invariant every other, its_fate in all_fates {
      kept.count(each => each == other)
        == if other < building and its_fate is :kept { 1 } else { 0 }
    }

    if fate is :kept { kept.push(building) }
  }

  kept
}

fn list_replaced(pairs: [Overlap], all_fates: [Fate]) -> List<Replacement> {
  claim every building, fate in all_fates {
    result.count(each => each.building == building) == if fate is :replaced(_) { 1 } else { 0 }
  }

  claim every each in result {
    all_fates.get(each.building) is some(:replaced(at))
      and pairs.get(at) is some(pair)
      and each.successor == pair.partner_of(each.building)
  }

  var replaced = List<Replacement>()
  for building, fate in all_fates {
    :replaced(at) = fate else continue
    replaced.push(Replacement { building, successor: pairs[at].partner_of(building) })
  }

  replaced
}

fn list_disputes(
  buildings: [Building],
  pairs: [Overlap],
  sorting: Sorting,
  threshold: Threshold,
) -> List<Dispute> {
  proved require sorting.groups.size == sorting.fates.size
  proved require every a, group in sorting.groups {
    every b, other_group in sorting.groups {
      if group == other_group and sorting.fates[a] is :queued { sorting.fates[b] is :queued }
    }
  }

  claim every dispute in result { is_whole_group(sorting.groups, dispute.members) }
  claim every building, fate in sorting.fates {
    times_queued(result, building) == if fate is :queued { 1 } else { 0 }
  }

  var pairs_by_group = pairs.group_by(pair => sorting.groups[pair.one])
  for _, edit own in pairs_by_group { own.retain(pair => pair.is_in_one_group(sorting.groups)) }

  var queue = List<Dispute>()
  for group, members in list_queued_by_group(sorting) {
    invariant every building, fate in sorting.fates {
      times_queued(queue, building)
        == if fate is :queued and sorting.groups[building] < group { 1 } else { 0 }
    }

    if members.is_empty() { continue }
    own_pairs = pairs_by_group.get(group) else panic("a queued group has an overlap")
    queue.push(disputes.describe(buildings, members, own_pairs, threshold))
  }

  queue
}

fn list_queued_by_group(sorting: Sorting) -> List<List<Size>> {
  proved require sorting.groups.size == sorting.fates.size
  claim every members in result {
    every member in members { member < sorting.fates.size }
  }

  claim every group, members in result {
    every building, fate in sorting.fates {
      members.count(each => each == building)
        == if fate is :queued and sorting.groups[building] == group { 1 } else { 0 }
    }
  }

  claim every building, fate in sorting.fates {
    if fate is :queued { sorting.groups[building] < result.size }
  }

  var queued = List.filled(sorting.groups.size, List<Size>())
  for at, fate in sorting.fates {
    invariant every group, members in queued {
      every building in 0..sorting.fates.size {
        members.count(each => each == building)
          == if building < at
              and sorting.fates[building] is :queued
              and sorting.groups[building] == group {
                1
              } else {
                0
              }
      }
    }

    if fate is :queued { queued[sorting.groups[at]].push(at) }
  }

  queued
}

// The sort is stable, so ties stay in the order of their first buildings.
fn rank(edit queue: List<Dispute>) {
  claim if every a in old queue {
    every b in old queue { b.disputed.is_less_than(a.disputed) returns _ }
  } {
    is_most_disputed_first(queue)
  }

  claim is_permutation(queue, old queue)
  claim every building: Int {
    times_queued(queue, building) == times_queued(old queue, building)
  }

  // A sort only gives an order if its comparison is a consistent one.
  prove is_strict_weak_order(queue, (a, b) => b.disputed.is_below(a.disputed)) by {
    // It is consistent because any third area is above the lower of two or below the higher.
    prove every a in queue {
      every b in queue {
        every c in queue {
          if c.disputed.is_below(a.disputed) {
            c.disputed.is_below(b.disputed) or b.disputed.is_below(a.disputed)
          }
        }
      }
    } by {
      // That holds of any three fractions.
      fraction.order_has_no_gap(c.disputed, a.disputed, b.disputed)
    }
  }

  queue.sort_with((a, b) => b.disputed.is_less_than(a.disputed))
}
