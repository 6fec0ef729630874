// Applies a reviewer's verdicts to the queue. A group leaves it whole, or not at all. That takes
// two steps: finding which groups are ready, and then which of those a sliver holds back.
import ./comparison { Comparison, Replacement, times_queued }
import ./disputes { Dispute }
import ./overlaps { Overlap, are_pairs_of }

// What the reviewer decided for one queued building.
pub type Verdict = keep | drop

// Where each building ends up. `verdicts` has an item for each building, even if its group is
// unfinished. `held_back` has, for each group that's held back, its overlaps between kept
// buildings. A sliver that holds back two groups is listed for both.
pub data Settlement {
  verdicts: List<Verdict?>,
  kept: List<Size>,
  replaced: List<Replacement>,
  queue: List<Dispute>,
  settled: List<Dispute>,
  held_back: List<List<Overlap>>,
}

// How a queued group stands by itself, before any sliver with another group is looked at.
type Standing = unfinished | held_back(own_overlaps: List<Overlap>) | ready

// The comparison's queue, divided into the three lists that a Settlement has.
data Division {
  queue: List<Dispute> = [],
  settled: List<Dispute> = [],
  held_back: List<List<Overlap>> = [],
}

pub spec fn Settlement.appearances(self, building: Int) -> Int {
  @kept.count(each => each == building)
    + @replaced.count(each => each.building == building)
    + times_queued(@queue, building)
}

spec fn is_decided(verdicts: [Verdict?], members: [Size]) -> Bool {
  every member in members { verdicts.get(member) is some(some(_)) }
}

spec fn is_to_be_kept(verdicts: [Verdict?], building: Int) -> Bool {
  verdicts.get(building) is some(some(:keep))
}

spec fn keeps_both_in_group(groups: [Size], verdicts: [Verdict?], pair: Overlap) -> Bool {
  groups.get(pair.one) == groups.get(pair.other)
    and is_to_be_kept(verdicts, pair.one)
    and is_to_be_kept(verdicts, pair.other)
}

// All of the group is decided, and no two of its buildings that are to be kept overlap.
spec fn is_ready(compared: Comparison, verdicts: [Verdict?], members: [Size]) -> Bool {
  is_decided(verdicts, members) and every pair in compared.pairs {
    if members.has(pair.one) {
      not keeps_both_in_group(compared.sorting.groups, verdicts, pair)
    }
  }
}

spec fn are_the_standings(
  compared: Comparison,
  verdicts: [Verdict?],
  standings: [Standing],
) -> Bool {
  standings.size == compared.queue.size and every at, group in compared.queue {
    (standings[at] is :ready) == is_ready(compared, verdicts, group.members)
      and (standings[at] is :unfinished) == not is_decided(verdicts, group.members)
  }
}

// The building would be in the merged layer if every group that's ready were settled.
spec fn is_proposed(compared: Comparison, verdicts: [Verdict?], building: Size) -> Bool {
  compared.kept.has(building)
    or (is_to_be_kept(verdicts, building) and any group in compared.queue {
      group.members.has(building) and is_ready(compared, verdicts, group.members)
    })
}

// The group is ready, and none of its buildings would overlap another group's in the merged layer.
spec fn can_settle(compared: Comparison, verdicts: [Verdict?], members: [Size]) -> Bool {
  is_ready(compared, verdicts, members) and every pair in compared.pairs {
    if members.has(pair.one) or members.has(pair.other) {
      not is_proposed(compared, verdicts, pair.one)
        or not is_proposed(compared, verdicts, pair.other)
    }
  }
}

spec fn is_member(groups: [Dispute], building: Size) -> Bool {
  any group in groups { group.members.has(building) }
}

// No building that the group keeps shares more area with the dropped one than its successor does,
// or as much while coming earlier. If it has no successor, none shares any.
spec fn names_successor(
  pairs: [Overlap],
  groups: [Size],
  verdicts: [Verdict?],
  replacement: Replacement,
) -> Bool {
  opaque
  dropped = replacement.building
  successor = replacement.successor
    else return every pair in pairs { not is_candidate(groups, verdicts, pair, dropped) }
  any best in pairs {
    is_candidate(groups, verdicts, best, dropped)
      and best.partner_of(dropped) == successor
      and every pair in pairs {
        if is_candidate(groups, verdicts, pair, dropped) { not outranks(pair, best, dropped) }
      }
  }
}

spec fn is_candidate(groups: [Size], verdicts: [Verdict?], pair: Overlap, dropped: Int) -> Bool {
  pair.involves(dropped)
    and groups.get(pair.one) == groups.get(pair.other)
    and is_to_be_kept(verdicts, pair.partner_of(dropped))
}

spec fn outranks(pair: Overlap, rival: Overlap, dropped: Int) -> Bool {
  rival.shared.is_below(pair.shared)
    or (not pair.shared.is_below(rival.shared)
      and pair.partner_of(dropped) < rival.partner_of(dropped))
}

pub fn settle(compared: Comparison, verdicts: [Verdict?]) -> Settlement {
  proved require compared.lists_each_once(verdicts.size)
  proved require overlaps.are_among(compared.pairs, verdicts.size)
  proved require overlaps.has_no_pair_within(compared.pairs, compared.kept)
  claim result.verdicts == verdicts

  // Whatever the verdicts, every building appears once, and no overlapping pair is merged.
  claim every building in 0..verdicts.size { result.appearances(building) == 1 }
  claim overlaps.has_no_pair_within(compared.pairs, result.kept)

  // A group leaves the queue just when it can be settled, and both lists keep their order.
  claim result.settled
    == compared.queue.filter(dispute => can_settle(compared, verdicts, dispute.members))
  claim result.queue
    == compared.queue.filter(dispute => not can_settle(compared, verdicts, dispute.members))
  claim result.held_back.size
    == result.queue.count(dispute => is_decided(verdicts, dispute.members))

  // A settled group's buildings end up as decided, and no other building changes its layer.
  claim every building in 0..verdicts.size {
    result.kept.has(building)
      == (compared.kept.has(building)
        or (is_member(result.settled, building) and verdicts[building] == :keep))
  }

  claim every building in 0..verdicts.size {
    if is_member(result.settled, building) and verdicts[building] == :drop {
      any each in result.replaced { each.building == building }
    }
  }

  claim every each in result.replaced { is_explained(compared, verdicts, result.settled, each) }

  pairs_of = overlaps.list_pairs_by_building(verdicts.size, compared.pairs)
  standings = find_ready(compared, pairs_of, verdicts)
  Division { queue, settled, held_back } =
    hold_back_for_slivers(compared, pairs_of, verdicts, standings)
  kept = list_kept(compared, verdicts, settled)
  prove every building in 0..verdicts.size {
    kept.has(building)
      == (compared.kept.has(building)
        or (is_member(settled, building) and verdicts[building] == :keep))
  } by {
    members_are_counted(settled, building)
  }

  replaced = list_replaced(compared, pairs_of, verdicts, settled)
  Settlement { verdicts, kept, replaced, queue, settled, held_back }
}

// The building gives way to its automatic match, or else it was dropped from a settled group.
spec fn is_explained(
  compared: Comparison,
  verdicts: [Verdict?],
  settled: [Dispute],
  replacement: Replacement,
) -> Bool {
  compared.replaced.has(replacement)
    or (is_member(settled, replacement.building)
      and verdicts.get(replacement.building) is some(some(:drop))
      and names_successor(compared.pairs, compared.sorting.groups, verdicts, replacement))
}

// The first step. Returns the standing of each group in the queue.
fn find_ready(
  compared: Comparison,
  pairs_of: [List<Size>],
  verdicts: [Verdict?],
) -> List<Standing> {
  proved require every building, own in pairs_of { are_pairs_of(building, compared.pairs, own) }
  claim are_the_standings(compared, verdicts, result)

  compared.queue.map(group => {
    if group.members.any(at => verdicts[at] is none) { return Standing.unfinished }

    own_overlaps = list_own_overlaps(compared, pairs_of, verdicts, group.members)
    if own_overlaps.is_empty() { :ready } else { :held_back(own_overlaps) }
  })
}

// Returns the overlaps within the group in which both buildings are to be kept.
fn list_own_overlaps(
  compared: Comparison,
  pairs_of: [List<Size>],
  verdicts: [Verdict?],
  members: [Size],
) -> List<Overlap> {
  proved require every building, own in pairs_of { are_pairs_of(building, compared.pairs, own) }
  claim every pair in result {
    compared.pairs.has(pair)
      and members.has(pair.one)
      and keeps_both_in_group(compared.sorting.groups, verdicts, pair)
  }

  claim every pair in compared.pairs {
    if members.has(pair.one) and keeps_both_in_group(compared.sorting.groups, verdicts, pair) {
      result.has(pair)
    }
  }

  var found = List<Overlap>()
  for member in members {
    for at in pairs_of[member] {
      pair = compared.pairs[at]
      if pair.one != member or not pair.is_in_one_group(compared.sorting.groups) { continue }
      if verdicts[pair.one] == :keep and verdicts[pair.other] == :keep { found.push(pair) }
    }
  }

  found
}

// The second step. A group that's ready is settled, unless a sliver holds it back.
fn hold_back_for_slivers(
  compared: Comparison,
  pairs_of: [List<Size>],
  verdicts: [Verdict?],
  standings: [Standing],
) -> Division {
  proved require every building, own in pairs_of { are_pairs_of(building, compared.pairs, own) }
  proved require overlaps.are_among(compared.pairs, verdicts.size)
  proved require are_the_standings(compared, verdicts, standings)
  claim result.queue
    == compared.queue.filter(dispute => not can_settle(compared, verdicts, dispute.members))
  claim result.settled
    == compared.queue.filter(dispute => can_settle(compared, verdicts, dispute.members))
  claim result.held_back.size
    == result.queue.count(dispute => is_decided(verdicts, dispute.members))
  claim every building: Int {
    times_queued(result.queue, building) + times_queued(result.settled, building)
      == times_queued(compared.queue, building)
  }

  proposed = find_proposed(compared, verdicts, standings)
  var division = Division {}
  for at, group in compared.queue {
    invariant division.settled
      == compared.queue[..at].filter(each => can_settle(compared, verdicts, each.members))
    invariant division.queue
      == compared.queue[..at].filter(each => not can_settle(compared, verdicts, each.members))
    invariant division.held_back.size
      == division.queue.count(each => is_decided(verdicts, each.members))

    match standings[at] {
      :unfinished => division.queue.push(group)
      :held_back(own_overlaps) => division.hold_back(group, own_overlaps)
      :ready => {
        slivers = list_merged_slivers(compared.pairs, pairs_of, proposed, group.members)
        prove slivers.is_empty() == can_settle(compared, verdicts, group.members)
        if slivers.is_empty() {
          division.settled.push(group)
        } else {
          division.hold_back(group, slivers)
        }
      }
    }
  }

  division
}

fn Division.hold_back(edit self, take group: Dispute, take pairs: List<Overlap>) {
  @queue.push(group)
  @held_back.push(pairs)
}

// Returns, for each building, whether settling every group that's ready would merge it.
fn find_proposed(compared: Comparison, verdicts: [Verdict?], standings: [Standing]) -> List<Bool> {
  proved require are_the_standings(compared, verdicts, standings)
  claim result.size == verdicts.size
  claim every building, is_in in result { is_in == is_proposed(compared, verdicts, building) }

  var proposed = List.filled(verdicts.size, false)
  for building in compared.kept { proposed[building] = true }
  for at, group in compared.queue {
    if standings[at] is not :ready { continue }
    for member in group.members {
      if verdicts[member] == :keep { proposed[member] = true }
    }
  }

  proposed
}

// Returns the slivers by which a group that's ready would overlap another in the merged layer.
fn list_merged_slivers(
  pairs: [Overlap],
  pairs_of: [List<Size>],
  proposed: [Bool],
  members: [Size],
) -> List<Overlap> {
  proved require every building, own in pairs_of { are_pairs_of(building, pairs, own) }
  claim every pair in result {
    pairs.has(pair)
      and (members.has(pair.one) or members.has(pair.other))
      and proposed.get(pair.one) == true
      and proposed.get(pair.other) == true
  }

  claim every pair in pairs {
    if (members.has(pair.one) or members.has(pair.other))
        and proposed.get(pair.one) == true
        and proposed.get(pair.other) == true {
      result.has(pair)
    }
  }

  var found = List<Overlap>()
  for done, member in members {
    invariant every pair in pairs {
      if (members[..done].has(pair.one) or members[..done].has(pair.other))
          and proposed.get(pair.one) == true
          and proposed.get(pair.other) == true {
        found.has(pair)
      }
    }

    for at in pairs_of[member] {
      pair = pairs[at]
      if proposed[pair.one] and proposed[pair.other] { found.push(pair) }
    }
  }

  found
}

fn list_kept(compared: Comparison, verdicts: [Verdict?], settled: [Dispute]) -> List<Size> {
  claim every building, verdict in verdicts {
    result.count(each => each == building)
      == compared.kept.count(each => each == building)
        + if verdict == :keep { times_queued(settled, building) } else { 0 }
  }

  (compared.kept + members_with(:keep, verdicts, settled)).sorted()
}

fn list_replaced(
  compared: Comparison,
  pairs_of: [List<Size>],
  verdicts: [Verdict?],
  settled: [Dispute],
) -> List<Replacement> {
  proved require every building, own in pairs_of { are_pairs_of(building, compared.pairs, own) }
  claim every building, verdict in verdicts {
    result.count(each => each.building == building)
      == compared.replaced.count(each => each.building == building)
        + if verdict == :drop { times_queued(settled, building) } else { 0 }
  }

  claim every each in result { is_explained(compared, verdicts, settled, each) }

  dropped = members_with(:drop, verdicts, settled).map(building => {
    successor = find_successor(
      compared.pairs,
      compared.sorting.groups,
      pairs_of[building],
      verdicts,
      building,
    )
    Replacement { building, successor }
  })

  (compared.replaced + dropped).sorted_by(each => each.building)
}

fn members_with(wanted: Verdict, verdicts: [Verdict?], groups: [Dispute]) -> List<Size> {
  claim every building, verdict in verdicts {
    result.count(each => each == building)
      == if verdict == wanted { times_queued(groups, building) } else { 0 }
  }

  claim every at in result {
    is_member(groups, at) and at < verdicts.size and verdicts[at] == wanted
  }

  var found = List<Size>()
  for group in groups {
    found.append(group.members.filter(at => verdicts[at] == wanted))
  }

  found
}

// Returns the kept building of its group that shares the most area with this one, or the earliest
// if it's a tie. `own` is the positions of the building's pairs.
fn find_successor(
  pairs: [Overlap],
  groups: [Size],
  own: [Size],
  verdicts: [Verdict?],
  building: Size,
) -> Size? {
  proved require are_pairs_of(building, pairs, own)
  claim names_successor(pairs, groups, verdicts, Replacement { building, successor: result })

  var best: Size? = none
  for done, at in own {
    invariant if best is some(found) {
      found < pairs.size and is_candidate(groups, verdicts, pairs[found], building)
    }

    invariant every seen in own[..done] {
      if is_candidate(groups, verdicts, pairs[seen], building) {
        best is some(found) and not outranks(pairs[seen], pairs[found], building)
      }
    }

    if not pairs[at].is_in_one_group(groups) { continue }
    if verdicts[pairs[at].partner_of(building)] != :keep { continue }
    if best is some(earlier) and not is_closer(pairs[at], pairs[earlier], building) { continue }
    best = at
  }

  pairs[try best].partner_of(building)
}

fn is_closer(pair: Overlap, rival: Overlap, building: Size) -> Bool {
  claim result == outranks(pair, rival, building)

  if pair.shared.equals(rival.shared) {
    pair.partner_of(building) < rival.partner_of(building)
  } else {
    rival.shared.is_less_than(pair.shared)
  }
}

proof fn members_are_counted(groups: [Dispute], building: Size) {
  claim times_queued(groups, building) >= 0
  claim is_member(groups, building) == (times_queued(groups, building) > 0)
}
