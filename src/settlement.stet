// Applies a reviewer's verdicts to the queue. A group leaves it whole, or not at all.
import ./disputes { Dispute }
import ./overlaps { Overlap }
import ./review { Review, times_queued }

// What the reviewer decided for one queued building.
pub type Verdict = keep | drop

// Where each building ends up. `verdicts` has an item for each building, even if its group is
// unfinished. `held_back` has, for each group that's held back, its overlaps between kept
// buildings.
pub data Settlement {
  verdicts: List<Verdict?>,
  kept: List<Size>,
  replaced: List<Removal>,
  queue: List<Dispute>,
  settled: List<Dispute>,
  held_back: List<List<Overlap>>,
}

// A dropped building has no successor if no kept one shares its ground.
pub data Removal { building: Size, successor: Size? }

pub spec fn Settlement.appearances(self, building: Int) -> Int {
  @kept.count(each => each == building)
    + @replaced.count(each => each.building == building)
    + times_queued(@queue, building)
}

pub fn settle(review: Review, verdicts: [Verdict?]) -> Settlement {
  pairs_of = overlaps.list_pairs_by_building(verdicts.size, review.pairs)
  var queue = List<Dispute>(), settled = List<Dispute>(), held_back = List<List<Overlap>>()
  for dispute in review.queue {
    if dispute.members.any(at => verdicts[at] is none) {
      queue.push(dispute)
      continue
    }

    clashes = list_clashes(review.pairs, pairs_of, verdicts, dispute.members)
    if clashes.is_empty() {
      settled.push(dispute)
    } else {
      queue.push(dispute)
      held_back.push(clashes)
    }
  }

  leaving = settled.flat_map(dispute => dispute.members)
  dropped = leaving.filter(at => verdicts[at] == :drop).map(building => {
    successor = find_successor(review.pairs, pairs_of[building], verdicts, building)
    Removal { building, successor }
  })

  duplicates = review.replaced.map(each => {
    successor = review.pairs[each.pair].partner_of(each.building)
    Removal { building: each.building, successor }
  })

  Settlement {
    verdicts,
    kept: (review.kept + leaving.filter(at => verdicts[at] == :keep)).sorted(),
    replaced: (duplicates + dropped).sorted_by(each => each.building),
    queue,
    settled,
    held_back,
  }
}

// Returns the group's overlaps in which both buildings are to be kept.
fn list_clashes(
  pairs: [Overlap],
  pairs_of: [List<Size>],
  verdicts: [Verdict?],
  members: [Size],
) -> List<Overlap> {
  var clashes = List<Overlap>()
  for member in members {
    for at in pairs_of[member] {
      pair = pairs[at]
      if pair.one == member and verdicts[pair.one] == :keep and verdicts[pair.other] == :keep {
        clashes.push(pair)
      }
    }
  }

  clashes
}

// Returns the kept building that shares the most area with this one, or the earliest if it's a tie.
// `own` is the positions of the building's pairs.
fn find_successor(pairs: [Overlap], own: [Size], verdicts: [Verdict?], building: Size) -> Size? {
  var best: Size? = none
  for at in own {
    if verdicts[pairs[at].partner_of(building)] != :keep { continue }
    if best is some(earlier) and not is_closer(pairs[at], pairs[earlier], building) { continue }
    best = at
  }

  pairs[try best].partner_of(building)
}

fn is_closer(pair: Overlap, rival: Overlap, building: Size) -> Bool {
  if pair.shared.equals(rival.shared) {
    pair.partner_of(building) < rival.partner_of(building)
  } else {
    rival.shared.is_less_than(pair.shared)
  }
}
