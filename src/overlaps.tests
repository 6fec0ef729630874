import ./grid { Point }
import ./outline { Polygon }
import ./street { block, house }

fn described(buildings: [Building]) -> List<Text> {
  find_overlaps(buildings).map(pair => "{pair.one}+{pair.other}: {pair.shared}, {pair.score}")
}

test "each overlapping pair is found once, with its area and score" {
  expect described([
    house(:first, 0, 10),
    house(:first, 10, 20),
    house(:second, 1, 11),
    house(:second, 30, 40),
    house(:second, 30, 40),
  ]) == ["0+2: 90, 9/11", "1+2: 10, 1/19", "3+4: 100, 1"]
}

test "a shared wall or corner isn't an overlap" {
  expect described([house(:first, 0, 10), house(:second, 10, 20), block(:second, -5, -5, 0, 0)])
    == []
}

// A wall runs along a line through `origin`, between two multiples of `step`.
type Near = Int where -100_000_000_000_000_000 <= it <= 100_000_000_000_000_000
type Steps = Int where -3 <= it <= 3
type Length = Int where 1 <= it <= 3
data Offset { x: Near, y: Near }
data Gable { start: Steps, length: Length, apex: Offset }

fn Gable.side(self, step: Offset) -> i128 { i128(step.x) * @apex.y - i128(step.y) * @apex.x }

fn Gable.building(self, origin: Offset, step: Offset) -> Building {
  corners = [@start, @start + @length].map(n => Point {
    x: origin.x + n * step.x,
    y: origin.y + n * step.y,
  })

  shell = corners + [Point { x: origin.x + @apex.x, y: origin.y + @apex.y }]
  Building {
    source: :first,
    id: "",
    outline: Outline([Polygon { shell }]),
    members: [],
    properties: [],
  }
}

test "buildings on either side of one wall don't overlap, at any slant or size" (
  origin: Offset,
  step: Offset,
  a: Gable,
  b: Gable,
) {
  if a.side(step) == 0 or b.side(step) == 0 { return }

  turned = Gable { ..b, apex: Offset { x: -b.apex.x, y: -b.apex.y } }
  (facing, beside) = if (a.side(step) > 0) != (b.side(step) > 0) {
    (b, turned)
  } else {
    (turned, b)
  }

  expect described([a.building(origin, step), facing.building(origin, step)]) == []

  // On the same side of a stretch of wall, they do.
  if max(a.start, b.start) < min(a.start + a.length, b.start + b.length) {
    expect described([a.building(origin, step), beside.building(origin, step)]).size == 1
  }
}
