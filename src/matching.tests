import ./street { house }

// Returns the building that each one is matched with, or -1.
fn partners(buildings: [Building], least: Str) -> List<Int> {
  pairs = overlaps.find_overlaps(buildings)
  matches = find_matches(buildings, pairs, Threshold.read(least) else panic("a bad threshold"))
  List.filled_by(buildings.size, building => {
    at = matches[building] else return -1
    pairs[at].one + pairs[at].other - building
  })
}

test "a score equal to the threshold matches, and one a hair below doesn't" {
  expect partners([house(:first, 0, 5), house(:second, 0, 3)], "3/5") == [1, 0]

  // No F64 can tell this score from 3/5.
  unit = 100_000_000_000_000_000
  expect partners([house(:first, 0, 5 * unit), house(:second, 0, 3 * unit - 1)], "3/5") == [-1, -1]
}

test "a tie for the best choice matches nothing" {
  expect partners([house(:first, 0, 10), house(:second, 0, 5), house(:second, 5, 10)], "1/2")
    == [-1, -1, -1]
  expect partners([house(:first, 0, 5), house(:first, 5, 10), house(:second, 0, 10)], "1/2")
    == [-1, -1, -1]
}

test "a match has to be the best for both outlines" {
  expect partners([house(:first, 0, 10), house(:second, 0, 4), house(:second, 4, 10)], "1/10")
    == [2, -1, 0]
}

test "a shared wall never matches, however low the threshold" {
  expect partners([house(:first, 0, 10), house(:second, 10, 20)], "1/1000000000000") == [-1, -1]
}

test "one volunteer's outlines don't match each other" {
  expect partners([house(:first, 0, 10), house(:first, 0, 10)], "3/5") == [-1, -1]
}
