import ./street { block, house }

fn described(buildings: [Building]) -> List<Text> {
  find_overlaps(buildings).map(pair => "{pair.one}+{pair.other}: {pair.shared}, {pair.score}")
}

test "each overlapping pair is found once, with its area and score" {
  expect described([
    house(:first, 0, 10),
    house(:first, 10, 20),
    house(:second, 1, 11),
    house(:second, 30, 40),
    house(:second, 30, 40),
  ]) == ["0+2: 90, 9/11", "1+2: 10, 1/19", "3+4: 100, 1"]
}

test "a shared wall or corner isn't an overlap" {
  expect described([house(:first, 0, 10), house(:second, 10, 20), block(:second, -5, -5, 0, 0)])
    == []
}
