import ./layer { Building }
import ./slivers { SliverArea }
import ./street { house }
import ./threshold

// `marks` has a letter for each building: k to keep it, d to drop it, or - for no verdict.
fn settled_as(buildings: [Building], marks: Str, sliver: SliverArea = 0) -> Settlement {
  verdicts = marks.bytes.map(mark => verdict_for(mark))
  settle(comparison.compare(buildings, threshold.usual, :first, sliver), verdicts)
}

table verdict_for(mark: u8) -> Verdict? {
  'k'  => :keep
  'd'  => :drop
  else => none
}

fn Settlement.successors(self) -> List<(Size, Size?)> {
  @replaced.map(each => (each.building, each.successor))
}

fn Settlement.held_back_pairs(self) -> List<List<(Size, Size)>> {
  @held_back.map(pairs => pairs.map(pair => (pair.one, pair.other)))
}

// A conflict (0 and 4), a duplicate (1 and 5), a split (2, 6 and 7) and a new building (3).
fn town() -> List<Building> {
  [
    house(:first, 0, 10),
    house(:first, 20, 30),
    house(:first, 40, 60),
    house(:first, 70, 80),
    house(:second, 5, 15),
    house(:second, 21, 31),
    house(:second, 40, 48),
    house(:second, 48, 60),
  ]
}

test "settled buildings join the rest in input order" {
  done = settled_as(town(), "k-d-d-kk")
  expect done.kept == [0, 1, 3, 6, 7]
  expect done.successors() == [(2, 7), (4, 0), (5, 1)]
  expect done.settled.map(each => each.members) == [[0, 4], [2, 6, 7]]
  expect done.queue.is_empty() and done.held_back.is_empty()
}

test "a group with an undecided building stays queued whole, and isn't held back" {
  partly = settled_as(town(), each("--------", "k-d---k-", "--k-d-k-"))
  expect partly.kept == [1, 3]
  expect partly.successors() == [(5, 1)]
  expect partly.queue.map(each => each.members) == [[0, 4], [2, 6, 7]]
  expect partly.settled.is_empty() and partly.held_back.is_empty()
}

test "a group that keeps overlapping buildings is held back, with each such pair" {
  held = settled_as(town(), "k-k-d-kk")
  expect held.kept == [0, 1, 3]
  expect held.queue.map(each => each.members) == [[2, 6, 7]]
  expect held.held_back_pairs() == [[(2, 6), (2, 7)]]
}

test "a successor shares the most area, whatever its score and whoever drew it" {
  street = [house(:first, 10, 20), house(:first, 14, 90), house(:second, 9, 14)]
  expect settled_as(street, "dkk").successors() == [(0, 1)]
  expect settled_as(street, "ddk").successors() == [(0, 2), (1, none)]
  expect settled_as(street, "ddd").successors() == [(0, none), (1, none), (2, none)]
}

test "of two successors that share as much, the earlier is named" {
  street = [house(:first, 15, 40), house(:second, 10, 20), house(:second, 9, 15)]
  expect settled_as(street, "kdk").successors() == [(1, 0)]
}

// A conflict (0 and 2), and a new building (1) that shares a sliver with 2.
fn beside_new() -> List<Building> {
  [house(:first, 0, 10), house(:first, 14, 24), house(:second, 5, 15)]
}

// Two conflicts (0 and 2, 1 and 3), with a sliver between 1 and 2.
fn two_conflicts() -> List<Building> { beside_new() + [house(:second, 19, 29)] }

test "a group is held back by a sliver with a building that the comparison kept" {
  held = settled_as(beside_new(), "d-k", sliver: 10)
  expect held.kept == [1]
  expect held.held_back_pairs() == [[(1, 2)]]
}

test "two groups that each keep one side of a sliver are both held back" {
  held = settled_as(two_conflicts(), "dkkd", sliver: 10)
  expect held.kept == []
  expect held.held_back_pairs() == [[(1, 2)], [(1, 2)]]
}

test "a sliver with a group that stays queued anyway holds nothing back" {
  unfinished = settled_as(two_conflicts(), "dkk-", sliver: 10)
  expect unfinished.kept == [2] and unfinished.held_back_pairs() == []

  overlapping = settled_as(two_conflicts(), "dkkk", sliver: 10)
  expect overlapping.kept == [2] and overlapping.held_back_pairs() == [[(1, 3)]]
}

test "a successor is never in another group" {
  expect settled_as(beside_new(), "d-d", sliver: 10).successors() == [(0, none), (2, none)]
  expect settled_as(two_conflicts(), "dkd-", sliver: 10).successors() == [(0, none), (2, none)]
  expect settled_as(two_conflicts(), "dkdd", sliver: 10).successors()
    == [(0, none), (2, none), (3, 1)]
}
