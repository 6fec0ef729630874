import ./street { house }

test "the queue starts with the most disputed ground, and ties keep their order" {
  review = compare(
    [
      house(:first, 0, 20),
      house(:first, 30, 40),
      house(:first, 50, 60),
      house(:first, 70, 80),
      house(:second, 0, 10),
      house(:second, 10, 20),
      house(:second, 55, 65),
      house(:second, 35, 45),
      house(:second, 79, 89),
    ],
    threshold.usual,
    :first,
  )
  expect review.queue.map(each => "{each.members} {each.kind.name} {each.disputed}")
    == ["[3, 8] conflict 180", "[1, 7] conflict 100", "[2, 6] conflict 100", "[0, 4, 5] split 0"]
}
