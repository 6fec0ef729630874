// Applies a reviewer's verdicts to the queue. A group leaves it whole, or not at all.
import ./disputes { Dispute }
import ./overlaps { Overlap, are_pairs_of }
import ./comparison { Comparison, Replacement, times_queued }

// What the reviewer decided for one queued building.
pub type Verdict = keep | drop

// Where each building ends up. `verdicts` has an item for each building, even if its group is
// unfinished. `held_back` has, for each group that's held back, its overlaps between kept
// buildings. A sliver that holds back two groups is listed for both.
pub data Settlement {
  verdicts: List<Verdict?>,
  kept: List<Size>,
  replaced: List<Replacement>,
  queue: List<Dispute>,
  settled: List<Dispute>,
  held_back: List<List<Overlap>>,
}

pub spec fn Settlement.appearances(self, building: Int) -> Int {
  @kept.count(each => each == building)
    + @replaced.count(each => each.building == building)
    + times_queued(@queue, building)
}

spec fn is_decided(verdicts: [Verdict?], members: [Size]) -> Bool {
  every member in members { verdicts.get(member) is some(some(_)) }
}

spec fn is_to_be_kept(verdicts: [Verdict?], building: Int) -> Bool {
  verdicts.get(building) is some(some(:keep))
}

spec fn is_clash(groups: [Size], verdicts: [Verdict?], pair: Overlap) -> Bool {
  groups.get(pair.one) == groups.get(pair.other)
    and is_to_be_kept(verdicts, pair.one)
    and is_to_be_kept(verdicts, pair.other)
}

// All of the group is decided, and no two of its buildings that are to be kept overlap.
spec fn is_ready(compared: Comparison, verdicts: [Verdict?], members: [Size]) -> Bool {
  is_decided(verdicts, members) and every pair in compared.pairs {
    if members.has(pair.one) { not is_clash(compared.sorting.groups, verdicts, pair) }
  }
}

// The building would be in the merged layer if every group that's ready were settled.
spec fn is_proposed(compared: Comparison, verdicts: [Verdict?], building: Size) -> Bool {
  compared.kept.has(building)
    or (is_to_be_kept(verdicts, building) and any group in compared.queue {
      group.members.has(building) and is_ready(compared, verdicts, group.members)
    })
}

// The group is ready, and none of its buildings would overlap another group's in the merged layer.
spec fn can_settle(compared: Comparison, verdicts: [Verdict?], members: [Size]) -> Bool {
  is_ready(compared, verdicts, members) and every pair in compared.pairs {
    if members.has(pair.one) or members.has(pair.other) {
      not is_proposed(compared, verdicts, pair.one)
        or not is_proposed(compared, verdicts, pair.other)
    }
  }
}

spec fn is_member(groups: [Dispute], building: Size) -> Bool {
  any group in groups { group.members.has(building) }
}

// No building that the group keeps shares more area with the dropped one than its successor does,
// or as much while coming earlier. If it has no successor, none shares any.
spec fn names_successor(
  pairs: [Overlap],
  groups: [Size],
  verdicts: [Verdict?],
  replacement: Replacement,
) -> Bool {
  opaque
  dropped = replacement.building
  successor = replacement.successor
    else return every pair in pairs { not is_candidate(groups, verdicts, pair, dropped) }
  any best in pairs {
    is_candidate(groups, verdicts, best, dropped)
      and best.partner_of(dropped) == successor
      and every pair in pairs {
        if is_candidate(groups, verdicts, pair, dropped) { not outranks(pair, best, dropped) }
      }
  }
}

spec fn is_candidate(groups: [Size], verdicts: [Verdict?], pair: Overlap, dropped: Int) -> Bool {
  pair.involves(dropped)
    and groups.get(pair.one) == groups.get(pair.other)
    and is_to_be_kept(verdicts, pair.partner_of(dropped))
}

spec fn outranks(pair: Overlap, rival: Overlap, dropped: Int) -> Bool {
  rival.shared.is_below(pair.shared)
    or (not pair.shared.is_below(rival.shared)
      and pair.partner_of(dropped) < rival.partner_of(dropped))
}

pub fn settle(compared: Comparison, verdicts: [Verdict?]) -> Settlement {
  proved require compared.is_consistent(verdicts.size)
  claim result.verdicts == verdicts

  // Whatever the verdicts, every building appears once, and no overlapping pair is merged.
  claim every building in 0..verdicts.size { result.appearances(building) == 1 }
  claim every pair in compared.pairs {
    not result.kept.has(pair.one) or not result.kept.has(pair.other)
  }

  // A group leaves the queue just when it can be settled, and both lists keep their order.
  claim result.settled
    == compared.queue.filter(dispute => can_settle(compared, verdicts, dispute.members))
  claim result.queue
    == compared.queue.filter(dispute => not can_settle(compared, verdicts, dispute.members))
  claim result.held_back.size
    == result.queue.count(dispute => is_decided(verdicts, dispute.members))

  // A settled group's buildings end up as decided, and no other building changes its layer.
  claim every building in 0..verdicts.size {
    result.kept.has(building)
      == (compared.kept.has(building)
        or (is_member(result.settled, building) and verdicts[building] == :keep))
  }

  claim every building in 0..verdicts.size {
    if is_member(result.settled, building) and verdicts[building] == :drop {
      any each in result.replaced { each.building == building }
    }
  }

  claim every each in result.replaced { is_explained(compared, verdicts, result.settled, each) }

  pairs_of = overlaps.list_pairs_by_building(verdicts.size, compared.pairs)
  (queue, settled, held_back) = divide_queue(compared, pairs_of, verdicts)
  kept = list_kept(compared, verdicts, settled)
  prove every building in 0..verdicts.size {
    kept.has(building)
      == (compared.kept.has(building)
        or (is_member(settled, building) and verdicts[building] == :keep))
  } by {
    members_are_counted(settled, building)
  }

  replaced = list_replaced(compared, pairs_of, verdicts, settled)
  Settlement { verdicts, kept, replaced, queue, settled, held_back }
}

// The building gives way to its automatic match, or else it was dropped from a settled group.
spec fn is_explained(
  compared: Comparison,
  verdicts: [Verdict?],
  settled: [Dispute],
  replacement: Replacement,
) -> Bool {
  compared.replaced.has(replacement)
    or (is_member(settled, replacement.building)
      and verdicts.get(replacement.building) is some(some(:drop))
      and names_successor(compared.pairs, compared.sorting.groups, verdicts, replacement))
}

// Returns the groups that stay queued, those that are settled, and the clashes of those held back.
fn divide_queue(
  compared: Comparison,
  pairs_of: [List<Size>],
  verdicts: [Verdict?],
) -> (List<Dispute>, List<Dispute>, List<List<Overlap>>) {
  proved require every building, own in pairs_of { are_pairs_of(building, compared.pairs, own) }
  proved require overlaps.are_among(compared.pairs, verdicts.size)
  claim result.0
    == compared.queue.filter(dispute => not can_settle(compared, verdicts, dispute.members))
  claim result.1
    == compared.queue.filter(dispute => can_settle(compared, verdicts, dispute.members))
  claim result.2.size == result.0.count(dispute => is_decided(verdicts, dispute.members))
  claim every building: Int {
    times_queued(result.0, building) + times_queued(result.1, building)
      == times_queued(compared.queue, building)
  }

  proposed = find_proposed(compared, pairs_of, verdicts)
  var queue = List<Dispute>(), settled = List<Dispute>(), held_back = List<List<Overlap>>()
  for done, dispute in compared.queue {
    invariant settled
      == compared.queue[..done].filter(each => can_settle(compared, verdicts, each.members))
    invariant queue
      == compared.queue[..done].filter(each => not can_settle(compared, verdicts, each.members))

    if dispute.members.any(at => verdicts[at] is none) {
      queue.push(dispute)
      continue
    }

    clashes = list_obstacles(compared, pairs_of, verdicts, proposed, dispute.members)
    if clashes.is_empty() {
      settled.push(dispute)
    } else {
      queue.push(dispute)
      held_back.push(clashes)
    }
  }

  (queue, settled, held_back)
}

// Returns, for each building, whether settling every group that's ready would merge it.
fn find_proposed(compared: Comparison, pairs_of: [List<Size>], verdicts: [Verdict?]) -> List<Bool> {
  proved require every building, own in pairs_of { are_pairs_of(building, compared.pairs, own) }
  claim result.size == verdicts.size
  claim every building, is_in in result { is_in == is_proposed(compared, verdicts, building) }

  var proposed = List.filled(verdicts.size, false)
  for building in compared.kept { proposed[building] = true }
  for dispute in compared.queue {
    if dispute.members.any(at => verdicts[at] is none) { continue }
    if not list_clashes(compared, pairs_of, verdicts, dispute.members).is_empty() { continue }
    for member in dispute.members {
      if verdicts[member] == :keep { proposed[member] = true }
    }
  }

  proposed
}

// Returns the overlaps that hold back a group that's all decided. If it has its own, only those.
fn list_obstacles(
  compared: Comparison,
  pairs_of: [List<Size>],
  verdicts: [Verdict?],
  proposed: [Bool],
  members: [Size],
) -> List<Overlap> {
  proved require every building, own in pairs_of { are_pairs_of(building, compared.pairs, own) }
  proved require overlaps.are_among(compared.pairs, proposed.size), is_decided(verdicts, members)
  proved require every building, is_in in proposed {
    is_in == is_proposed(compared, verdicts, building)
  }

  claim result.is_empty() == can_settle(compared, verdicts, members)

  own = list_clashes(compared, pairs_of, verdicts, members)
  if own.is_empty() {
    list_border_clashes(compared.pairs, pairs_of, proposed, members)
  } else {
    own
  }
}

// Returns the overlaps within the group in which both buildings are to be kept.
fn list_clashes(
  compared: Comparison,
  pairs_of: [List<Size>],
  verdicts: [Verdict?],
  members: [Size],
) -> List<Overlap> {
  proved require every building, own in pairs_of { are_pairs_of(building, compared.pairs, own) }
  claim every pair in result {
    compared.pairs.has(pair)
      and members.has(pair.one)
      and is_clash(compared.sorting.groups, verdicts, pair)
  }

  claim every pair in compared.pairs {
    if members.has(pair.one) and is_clash(compared.sorting.groups, verdicts, pair) {
      result.has(pair)
    }
  }

  var clashes = List<Overlap>()
  for member in members {
    for at in pairs_of[member] {
      pair = compared.pairs[at]
      if pair.one != member or not pair.is_in_one_group(compared.sorting.groups) { continue }
      if verdicts[pair.one] == :keep and verdicts[pair.other] == :keep { clashes.push(pair) }
    }
  }

  clashes
}

// Returns the slivers by which a group that's ready would overlap another in the merged layer.
fn list_border_clashes(
  pairs: [Overlap],
  pairs_of: [List<Size>],
  proposed: [Bool],
  members: [Size],
) -> List<Overlap> {
  proved require every building, own in pairs_of { are_pairs_of(building, pairs, own) }
  claim every pair in result {
    pairs.has(pair)
      and (members.has(pair.one) or members.has(pair.other))
      and proposed.get(pair.one) == true
      and proposed.get(pair.other) == true
  }

  claim every pair in pairs {
    if (members.has(pair.one) or members.has(pair.other))
        and proposed.get(pair.one) == true
        and proposed.get(pair.other) == true {
      result.has(pair)
    }
  }

  var clashes = List<Overlap>()
  for done, member in members {
    invariant every pair in pairs {
      if (members[..done].has(pair.one) or members[..done].has(pair.other))
          and proposed.get(pair.one) == true
          and proposed.get(pair.other) == true {
        clashes.has(pair)
      }
    }

    for at in pairs_of[member] {
      pair = pairs[at]
      if proposed[pair.one] and proposed[pair.other] { clashes.push(pair) }
    }
  }

  clashes
}

fn list_kept(compared: Comparison, verdicts: [Verdict?], settled: [Dispute]) -> List<Size> {
  claim every building, verdict in verdicts {
    result.count(each => each == building)
      == compared.kept.count(each => each == building)
        + if verdict == :keep { times_queued(settled, building) } else { 0 }
  }

  (compared.kept + members_with(:keep, verdicts, settled)).sorted()
}

fn list_replaced(
  compared: Comparison,
  pairs_of: [List<Size>],
  verdicts: [Verdict?],
  settled: [Dispute],
) -> List<Replacement> {
  proved require every building, own in pairs_of { are_pairs_of(building, compared.pairs, own) }
  claim every building, verdict in verdicts {
    result.count(each => each.building == building)
      == compared.replaced.count(each => each.building == building)
        + if verdict == :drop { times_queued(settled, building) } else { 0 }
  }

  claim every each in result { is_explained(compared, verdicts, settled, each) }

  dropped = members_with(:drop, verdicts, settled).map(building => {
    successor = find_successor(
      compared.pairs,
      compared.sorting.groups,
      pairs_of[building],
      verdicts,
      building,
    )
    Replacement { building, successor }
  })

  (compared.replaced + dropped).sorted_by(each => each.building)
}

fn members_with(wanted: Verdict, verdicts: [Verdict?], groups: [Dispute]) -> List<Size> {
  claim every building, verdict in verdicts {
    result.count(each => each == building)
      == if verdict == wanted { times_queued(groups, building) } else { 0 }
  }

  claim every at in result {
    is_member(groups, at) and at < verdicts.size and verdicts[at] == wanted
  }

  var found = List<Size>()
  for group in groups {
    found.append(group.members.filter(at => verdicts[at] == wanted))
  }

  found
}

// Returns the kept building of its group that shares the most area with this one, or the earliest
// if it's a tie. `own` is the positions of the building's pairs.
fn find_successor(
  pairs: [Overlap],
  groups: [Size],
  own: [Size],
  verdicts: [Verdict?],
  building: Size,
) -> Size? {
  proved require are_pairs_of(building, pairs, own)
  claim names_successor(pairs, groups, verdicts, Replacement { building, successor: result })

  var best: Size? = none
  for done, at in own {
    invariant if best is some(found) {
      found < pairs.size and is_candidate(groups, verdicts, pairs[found], building)
    }

    invariant every seen in own[..done] {
      if is_candidate(groups, verdicts, pairs[seen], building) {
        best is some(found) and not outranks(pairs[seen], pairs[found], building)
      }
    }

    if not pairs[at].is_in_one_group(groups) { continue }
    if verdicts[pairs[at].partner_of(building)] != :keep { continue }
    if best is some(earlier) and not is_closer(pairs[at], pairs[earlier], building) { continue }
    best = at
  }

  pairs[try best].partner_of(building)
}

fn is_closer(pair: Overlap, rival: Overlap, building: Size) -> Bool {
  claim result == outranks(pair, rival, building)

  if pair.shared.equals(rival.shared) {
    pair.partner_of(building) < rival.partner_of(building)
  } else {
    rival.shared.is_less_than(pair.shared)
  }
}

proof fn members_are_counted(groups: [Dispute], building: Size) {
  claim times_queued(groups, building) >= 0
  claim is_member(groups, building) == (times_queued(groups, building) > 0)
}
