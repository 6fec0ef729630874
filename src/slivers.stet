// Picks out the overlaps that are too slight to join buildings into a group.
import ./fraction { Fraction }
import ./overlaps { Overlap }

// The most that a sliver's buildings may share, in square grid units.
pub type SliverArea = Int where 0 <= it <= 1_000_000_000_000_000_000

// Returns, for each pair, whether it's a sliver. `matches` has each building's match.
pub fn find_slivers(pairs: [Overlap], matches: [Size?], most: SliverArea) -> List<Bool> {
  limit = Fraction.whole(most)
  List.filled_by(pairs.size, at => {
    matches[pairs[at].one] != at and not limit.is_less_than(pairs[at].shared)
  })
}
