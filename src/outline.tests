import ./slabs { Ring, area_where, cut_into_cells, points, rectangle }

fn area_of(shell: [Point], holes: [List<Point>] = []) -> Text {
  "{Outline([Polygon { shell, holes }]).area}"
}

test "a courtyard isn't part of the building" {
  block = Outline([Polygon { shell: rectangle(0, 0, 9, 9), holes: [rectangle(3, 3, 6, 6)] }])
  expect block.area == Fraction.whole(72)
  expect block.region.shared_area(Region.inside(rectangle(3, 3, 6, 6))) == Fraction.whole(0)
  expect block.region.shared_area(Region.inside(rectangle(2, 3, 6, 6))) == Fraction.whole(3)
}

test "repeated corners, spikes and touching walls are allowed" {
  expect area_of(points([(0, 0), (0, 0), (1, 0), (3, 0), (0, 3)])) == "9/2"
  expect area_of(points([(0, 0), (2, 0), (2, 2), (5, 5), (2, 2), (0, 2)])) == "4"
  expect area_of(rectangle(0, 0, 4, 4), [rectangle(0, 1, 1, 2)]) == "15"

  wings = [Polygon { shell: rectangle(0, 0, 2, 2) }, Polygon { shell: rectangle(2, 0, 3, 1) }]
  expect Outline(wings).area == Fraction.whole(5)
}

test "the first corner is the first that was drawn, whichever way the ring runs" {
  ring = points(each([(5, -1), (9, 0), (5, 3)], [(5, -1), (5, 3), (9, 0)]))
  parts = [Polygon { shell: ring }, Polygon { shell: rectangle(0, 0, 2, 2) }]
  expect Outline(parts).first_corner == Point { x: 5, y: -1 }
}

test "each flaw is named" {
  square = rectangle(0, 0, 4, 4)
  expect Outline([]) fails :no_area
  expect area_of([]) fails :no_area
  expect area_of(points([(0, 0), (1, 1), (2, 2)])) fails :no_area
  expect area_of(square, [square]) fails :no_area
  expect area_of(points([(0, 0), (4, 4), (4, 0), (0, 4)])) fails :crosses_itself
  expect area_of(square + square) fails :crosses_itself
  expect area_of(square, [rectangle(3, 1, 5, 2)]) fails :stray_hole
  expect area_of(square, [rectangle(1, 1, 3, 3), rectangle(2, 2, 3, 3)]) fails :stray_hole
  expect Outline([
    Polygon { shell: square },
    Polygon { shell: rectangle(3, 3, 5, 5) },
  ]) fails :parts_overlap
}

test "an outline is accepted just when the slab model finds a clear inside" (
  shell: Ring,
  hole: Ring?,
) {
  holes: List<List<Point>> = if hole is some(ring) { [ring.points()] } else { [] }
  cells = cut_into_cells([shell.points()] + holes)
  is_clear = cells.all(cell => cell.depths.all(depth => 0 <= depth <= cell.depths[0] <= 1))
  area = area_where(cells, depths => depths[0] - depths[1..].sum())
  if is_clear and area.is_positive() {
    expect area_of(shell.points(), holes) == "{area}"
  } else {
    expect area_of(shell.points(), holes) fails _
  }
}

test "two parts are accepted just when the slab model finds no ground in both" (a: Ring, b: Ring) {
  parts = [Polygon { shell: a.points() }, Polygon { shell: b.points() }]
  cells = cut_into_cells([a.points(), b.points()])
  is_clear = cells.all(cell => cell.depths.all(depth => depth >= 0) and cell.depths.sum() <= 1)
  area = area_where(cells, depths => depths.sum())
  if is_clear and area.is_positive() {
    expect Outline(parts).area == area
  } else {
    expect Outline(parts) fails _
  }
}
