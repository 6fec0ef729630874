import ./street { house }

fn described(group: [Building]) -> Text {
  members = List.filled_by(group.size, at => Size(at))
  dispute = describe(group, members, overlaps.find_overlaps(group), threshold.usual)
  "{dispute.kind.name} {dispute.disputed}"
}

test "a terrace drawn as one building is a split, whoever drew it so" {
  expect described([house(:first, 0, 20), house(:second, 0, 10), house(:second, 10, 20)])
    == "split 0"
  expect described([house(:first, 0, 10), house(:first, 10, 20), house(:second, 1, 21)])
    == "split 20"
}

test "the pieces together have to meet the threshold" {
  expect described([house(:first, 0, 20), house(:second, 0, 6), house(:second, 6, 12)])
    == "split 80"
  expect described([house(:first, 0, 20), house(:second, 0, 6), house(:second, 6, 11)])
    == "conflict 90"
}

test "a neighbor that's only grazed isn't a piece" {
  expect described([house(:first, 0, 21), house(:second, 0, 20), house(:second, 20, 23)])
    == "conflict 20"
}

test "pieces that overlap each other are a conflict, and their ground counts once" {
  expect described([house(:first, 0, 20), house(:second, 0, 12), house(:second, 8, 21)])
    == "conflict 10"
}

test "other disagreements are conflicts" {
  expect described([house(:first, 0, 10), house(:second, 5, 15)]) == "conflict 100"
  expect described([house(:first, 0, 10), house(:first, 5, 15)]) == "conflict 150"
  expect described([
    house(:first, 0, 5),
    house(:first, 5, 20),
    house(:second, 0, 15),
    house(:second, 15, 20),
  ]) == "conflict 0"
}
