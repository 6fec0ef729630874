// Picks out the overlaps that are too slight to join buildings into a group.
import ./fraction { Fraction }
import ./layer { Building }
import ./matching { is_match }
import ./overlaps { Overlap }
import ./threshold { Threshold }

// The most that a sliver's buildings may share, in square grid units.
pub type SliverArea = Int where 0 <= it <= 1_000_000_000_000_000_000

pub spec fn is_sliver(
  buildings: [Building],
  pairs: [Overlap],
  threshold: Threshold,
  most: Int,
  at: Int,
) -> Bool {
  pair = pairs.get(at) else return false
  not is_match(buildings, pairs, threshold, at) and shares_at_most(pair, most)
}

pub spec fn shares_at_most(pair: Overlap, most: Int) -> Bool {
  pair.shared.numerator.value() <= most * pair.shared.denominator.value()
}

// Returns, for each pair, whether it's a sliver. `matches` has each building's match.
pub fn find_slivers(pairs: [Overlap], matches: [Size?], most: SliverArea) -> List<Bool> {
  claim result.size == pairs.size
  claim every at, pair in pairs {
    result[at] == (matches[pair.one] != at and shares_at_most(pair, most))
  }

  limit = Fraction.whole(most)
  List.filled_by(pairs.size, at => {
    matches[pairs[at].one] != at and not limit.is_less_than(pairs[at].shared)
  })
}
