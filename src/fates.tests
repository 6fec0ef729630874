import ./street { house }

fn fates_of(buildings: [Building], keep: Source = :first, sliver: SliverArea = 0) -> List<Fate> {
  sort_buildings(buildings, overlaps.find_overlaps(buildings), threshold.usual, keep, sliver).fates
}

test "buildings that overlap nothing are kept" {
  expect fates_of([]) == []
  expect fates_of([house(:first, 0, 10), house(:second, 10, 20)]) == [:kept, :kept]
}

test "of two duplicates, the chosen volunteer's is kept" {
  twins = [house(:first, 0, 10), house(:second, 1, 11)]
  expect fates_of(twins) == [:kept, :replaced(0)]
  expect fates_of(twins, :second) == [:replaced(0), :kept]
}

test "a row that was traced twice is duplicates, unless one house is left over" {
  row = [house(:first, 0, 10), house(:first, 10, 20), house(:second, 1, 11), house(:second, 11, 21)]
  expect fates_of(row) == [:kept, :kept, :replaced(0), :replaced(2)]
  expect fates_of(row + [house(:first, 20, 30), house(:second, 50, 60)])
    == [:queued, :queued, :queued, :queued, :queued, :kept]
}

test "a volunteer's own overlap is queued, even if every outline has a match" {
  expect fates_of([
    house(:first, 0, 11),
    house(:first, 10, 20),
    house(:second, 0, 10),
    house(:second, 10, 20),
  ]) == [:queued, :queued, :queued, :queued]
}

// The second volunteer traced the row a little to one side, and missed its last house.
fn short_row() -> List<Building> {
  [
    house(:first, 0, 10),
    house(:first, 10, 20),
    house(:first, 20, 30),
    house(:second, 1, 11),
    house(:second, 11, 21),
  ]
}

test "slivers don't queue a row for the house that's left over" {
  expect fates_of(short_row(), sliver: 10) == [:kept, :kept, :kept, :replaced(0), :replaced(2)]
  expect fates_of(short_row(), sliver: 9) == [:queued, :queued, :queued, :queued, :queued]
}

test "a sliver counts if other overlaps put its buildings in one group" {
  row = [house(:first, 0, 10), house(:first, 10, 20), house(:second, 0, 12), house(:second, 11, 20)]
  expect fates_of(row, sliver: 10) == [:queued, :queued, :queued, :queued]
  expect fates_of(row, sliver: 20) == [:kept, :kept, :replaced(0), :replaced(2)]
}

test "two buildings that would both be new are queued for their sliver" {
  clipped = [house(:first, 0, 10), house(each(Source.all), 9, 20)]
  expect fates_of(clipped, sliver: 10) == [:queued, :queued]
}

test "a volunteer's own sliver is queued only if theirs are the outlines to keep" {
  row = [house(:first, 0, 10), house(:first, 10, 20), house(:second, 0, 11), house(:second, 10, 20)]
  expect fates_of(row, :first, 10) == [:kept, :kept, :replaced(0), :replaced(2)]
  expect fates_of(row, :second, 10) == [:queued, :queued, :queued, :queued]
}

test "a sliver that would be merged queues its two groups, and not the rest of the row" {
  expect fates_of(short_row(), :second, 10) == [:replaced(0), :queued, :queued, :kept, :queued]
}
