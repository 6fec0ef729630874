// Works out which overlapping pairs are automatic matches.
import ./layer { Building }
import ./overlaps { Overlap, are_among }
import ./threshold { Threshold }

// A match joins the two volunteers, meets the threshold, and scores more than any other pair that
// either of its outlines is in.
pub spec fn is_match(
  buildings: [Building],
  pairs: [Overlap],
  threshold: Threshold,
  at: Int,
) -> Bool {
  pair = pairs.get(at) else return false
  pair.other < buildings.size
    and buildings[pair.one].source != buildings[pair.other].source
    and not pair.score.is_below(threshold.least)
    and is_sole_best(pairs, at, pair.one)
    and is_sole_best(pairs, at, pair.other)
}

// The two buildings are each other's match.
pub spec fn are_matched(
  buildings: [Building],
  pairs: [Overlap],
  threshold: Threshold,
  building: Int,
  partner: Int,
) -> Bool {
  any at, pair in pairs {
    is_match(buildings, pairs, threshold, at)
      and pair.involves(building)
      and pair.partner_of(building) == partner
  }
}

pub spec fn is_sole_best(pairs: [Overlap], at: Int, building: Int) -> Bool {
  0 <= at < pairs.size and every rival in 0..pairs.size {
    if rival != at and pairs[rival].involves(building) {
      pairs[rival].score.is_below(pairs[at].score)
    }
  }
}

// `matches` has every match, for both of its buildings, and nothing else.
pub spec fn are_the_matches(
  buildings: [Building],
  pairs: [Overlap],
  threshold: Threshold,
  matches: [Size?],
) -> Bool {
  matches.size == buildings.size
    and (every building, found in matches {
      if found is some(at) {
        is_match(buildings, pairs, threshold, at) and pairs[at].involves(building)
      }
    })
    and every at, pair in pairs {
      if is_match(buildings, pairs, threshold, at) {
        matches[pair.one] == at and matches[pair.other] == at
      }
    }
}

// Returns, for each building, the position in `pairs` of its match, if it has one.
pub fn find_matches(buildings: [Building], pairs: [Overlap], threshold: Threshold) -> List<Size?> {
  proved require are_among(pairs, buildings.size)
  claim are_the_matches(buildings, pairs, threshold, result)

  choices = overlaps.list_pairs_by_building(buildings.size, pairs)
  var matches = List<Size?>.filled(buildings.size, none)
  for at, pair in pairs {
    invariant every done in 0..at {
      if is_match(buildings, pairs, threshold, done) {
        matches[pairs[done].one] == done and matches[pairs[done].other] == done
      }
    }

    if qualifies(buildings, pairs, threshold, at, choices) {
      matches[pair.one] = at
      matches[pair.other] = at
    }
  }

  matches
}

fn qualifies(
  buildings: [Building],
  pairs: [Overlap],
  threshold: Threshold,
  at: Size,
  choices: [List<Size>],
) -> Bool {
  proved require at < pairs.size, are_among(pairs, buildings.size), choices.size == buildings.size
  proved require every building, own in choices { overlaps.are_pairs_of(building, pairs, own) }
  claim result == is_match(buildings, pairs, threshold, at)

  pair = pairs[at]
  buildings[pair.one].source != buildings[pair.other].source
    and threshold.is_met_by(pair.score)
    and [pair.one, pair.other].all(building => {
      choices[building].all(rival => rival == at or pairs[rival].score.is_less_than(pair.score))
    })
}
