import ./street { house }

fn fates_of(buildings: [Building], keep: Source = :first) -> List<Fate> {
  decide(buildings, overlaps.find_overlaps(buildings), threshold.usual, keep).fates
}

test "buildings that overlap nothing are kept" {
  expect fates_of([]) == []
  expect fates_of([house(:first, 0, 10), house(:second, 10, 20)]) == [:kept, :kept]
}

test "of two duplicates, the chosen volunteer's is kept" {
  twins = [house(:first, 0, 10), house(:second, 1, 11)]
  expect fates_of(twins) == [:kept, :replaced(0)]
  expect fates_of(twins, :second) == [:replaced(0), :kept]
}

test "a row that was traced twice is settled, unless one house is left over" {
  row = [house(:first, 0, 10), house(:first, 10, 20), house(:second, 1, 11), house(:second, 11, 21)]
  expect fates_of(row) == [:kept, :kept, :replaced(0), :replaced(2)]
  expect fates_of(row + [house(:first, 20, 30), house(:second, 50, 60)])
    == [:queued, :queued, :queued, :queued, :queued, :kept]
}

test "a volunteer's own overlap is queued, even if every outline has a match" {
  expect fates_of([
    house(:first, 0, 11),
    house(:first, 10, 20),
    house(:second, 0, 10),
    house(:second, 10, 20),
  ]) == [:queued, :queued, :queued, :queued]
}
