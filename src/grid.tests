type Small = Int where -6 <= it <= 6
data Sketch { x1: Small, y1: Small, x2: Small, y2: Small }

fn Sketch.covers(self, x: Int, y: Int) -> Bool {
  min(@x1, @x2) <= x <= max(@x1, @x2) and min(@y1, @y2) <= y <= max(@y1, @y2)
}

fn have_common_point(a: Sketch, b: Sketch) -> Bool {
  for x in -6..=6 {
    for y in -6..=6 {
      if a.covers(x, y) and b.covers(x, y) { return true }
    }
  }

  false
}

test "neighbors are the rectangles that have a point in common" (sketches: List<Sketch>) {
  neighbors = find_neighbors(sketches.map(sketch => {
    Bounds.between(Point { x: sketch.x1, y: sketch.y1 }, Point { x: sketch.x2, y: sketch.y2 })
  }))

  expect neighbors.size == sketches.size
  for at, sketch in sketches {
    var expected = List<Size>()
    for other_at, other in sketches {
      if other_at != at and have_common_point(sketch, other) { expected.push(other_at) }
    }

    expect neighbors[at] == expected
  }
}

test "each house in a long street touches just the next ones" {
  neighbors = find_neighbors(List.filled_by(1000, at => {
    Bounds.between(Point { x: 0, y: at }, Point { x: 5, y: at + 1 })
  }))

  for at in 1..999 { expect neighbors[at] == [at - 1, at + 1] }
}
