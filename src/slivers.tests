import ./layer { Building, Source }
import ./matching
import ./street { block, house }
import ./threshold

fn slivers_among(buildings: [Building], most: SliverArea) -> List<Bool> {
  pairs = overlaps.find_overlaps(buildings)
  find_slivers(pairs, matching.find_matches(buildings, pairs, threshold.usual), most)
}

test "an overlap of just the limit is a sliver, whoever drew it, and a hair more isn't" {
  most = each(1, 10, 1_000_000_000_000_000_000)
  clipped = [block(:first, 0, -5, most, 1), block(each(Source.all), 0, 0, most, 5)]
  expect slivers_among(clipped, most) == [true]
  expect slivers_among(clipped, most - 1) == [false]
}

test "a match is never a sliver" {
  expect slivers_among([house(:first, 0, 10), house(:second, 1, 11)], 1000) == [false]
}

test "slivers aren't added up" {
  row = [house(:first, 0, 10), house(:first, 18, 30), house(:second, 9, 19)]
  expect slivers_among(row, 10) == [true, true]
}
