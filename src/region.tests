import ./slabs { Ring, area_where, cut_into_cells, points, rectangle }

fn shared(a: [Point], b: [Point]) -> Text { "{Region.inside(a).shared_area(Region.inside(b))}" }

test "shared areas that were worked out by hand" {
  house = rectangle(0, 0, 4, 4)
  expect shared(house, house) == "16"
  expect shared(house, house.reversed()) == "16"
  expect shared(house, rectangle(1, 1, 2, 3)) == "2"
  expect shared(house, rectangle(3, 2, 9, 9)) == "2"
  expect shared(house, rectangle(0, 0, 4, 1)) == "4"
  expect shared(rectangle(0, 0, 1, 1), points([(0, 0), (3, 0), (0, 1)])) == "5/6"

  horseshoe = points([(0, 0), (5, 0), (5, 5), (4, 5), (4, 1), (1, 1), (1, 5), (0, 5)])
  expect shared(horseshoe, rectangle(-1, 2, 6, 4)) == "4"
  expect shared(horseshoe, rectangle(1, 1, 4, 5)) == "0"
}

test "a wall or a corner in common is no shared ground" {
  for x in -4..=4 {
    for y in [-4, 4] {
      expect shared(rectangle(0, 0, 4, 4), rectangle(x, y, x + 4, y + 4)) == "0"
      expect shared(rectangle(0, 0, 4, 4), rectangle(y, x, y + 4, x + 4)) == "0"
    }
  }

  expect shared(points([(0, 0), (7, 3), (0, 3)]), points([(0, 0), (14, 0), (14, 6)])) == "0"
}

test "areas are exact at the ends of the grid" {
  far = grid.max_coordinate
  lower_right = points([(-far, -far), (far, -far), (far, far)])
  lower_left = points([(-far, -far), (far, -far), (-far, far)])
  expect shared(lower_right, lower_left) == "{i128(far) * far}"

  sliver = points([(-far, -far), (far, far), (far - 1, far)])
  expect shared(lower_right, sliver) == "0"
  expect shared(lower_left, sliver) == "1{"0".repeat(36)}/3999999999999999999"
}

test "areas agree with the slab model, even for tangled rings" (a: Ring, b: Ring) {
  cells = cut_into_cells([a.points(), b.points()])
  one = Region.inside(a.points())
  other = Region.inside(b.points())
  expect one.area() == area_where(cells, depths => depths[0])
  expect one.shared_area(other) == area_where(cells, depths => depths[0] * depths[1])
  expect other.shared_area(one) == one.shared_area(other)
}

test "the same holds anywhere on the grid" (corners: [Point; 4], other_corners: [Point; 3]) {
  cells = cut_into_cells([copy corners[..], copy other_corners[..]])
  expect Region.inside(corners).shared_area(Region.inside(other_corners))
    == area_where(cells, depths => depths[0] * depths[1])
}

test "ground that's covered twice counts once" {
  house = Region.inside(rectangle(0, 0, 4, 4))
  expect covered_area([]) == Fraction.whole(0)
  expect covered_area([house, house, house]) == Fraction.whole(16)
  expect covered_area([house, Region.inside(rectangle(4, 0, 5, 4))]) == Fraction.whole(20)
  expect covered_area([house, Region.inside(rectangle(2, 0, 5, 4)), house]) == Fraction.whole(20)
}

test "covered ground agrees with the slab model" (rings: [Ring; 5]) {
  corner_lists = rings.map(ring => ring.points()).filter(corners => {
    cut_into_cells([corners]).all(cell => 0 <= cell.depths[0] <= 1)
  })

  expect covered_area(corner_lists.map(corners => Region.inside(corners)))
    == area_where(cut_into_cells(corner_lists), depths => if depths.has(1) { 1 } else { 0 })
}
