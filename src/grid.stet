// Points and upright rectangles on the whole-number grid.

// This is about as far as the cross product of two walls can go and still fit in an i128.
pub const max_coordinate = 1_000_000_000_000_000_000

pub type Coordinate = Int where -max_coordinate <= it <= max_coordinate
pub data Point { x: Coordinate, y: Coordinate }

// A rectangle that includes its sides.
pub data Bounds { low: Point, high: Point }

pub fn Bounds.between(a: Point, b: Point) -> Bounds {
  Bounds { low: a, high: a }.joined(Bounds { low: b, high: b })
}

// Returns the smallest rectangle around all of `parts`.
pub fn Bounds.around(parts: [Bounds]) -> Bounds {
  require parts.size > 0
  claim every part in parts { result.contains(part) }

  var whole = parts[0]
  for part in parts { whole = whole.joined(part) }
  whole
}

fn Bounds.joined(self, other: Bounds) -> Bounds {
  Bounds {
    low: Point { x: min(@low.x, other.low.x), y: min(@low.y, other.low.y) },
    high: Point { x: max(@high.x, other.high.x), y: max(@high.y, other.high.y) },
  }
}

pub spec fn Bounds.contains(self, other: Bounds) -> Bool {
  @low.x <= other.low.x
    and @low.y <= other.low.y
    and other.high.x <= @high.x
    and other.high.y <= @high.y
}

pub fn Bounds.touches(self, other: Bounds) -> Bool {
  @low.x <= other.high.x
    and other.low.x <= @high.x
    and @low.y <= other.high.y
    and other.low.y <= @high.y
}

// `found` is the positions of the other rectangles that touch this one, in rising order.
pub spec fn are_neighbors_of(rectangles: [Bounds], at: Int, found: [Size]) -> Bool {
  0 <= at < rectangles.size
    and found.strictly_sorted((a, b) => a < b)
    and (every other in found { other < rectangles.size })
    and every other, rectangle in rectangles {
      found.has(other) == (other != at and rectangle.touches(rectangles[at]))
    }
}

pub fn find_neighbors(rectangles: [Bounds]) -> List<List<Size>> {
  claim result.size == rectangles.size
  claim every at, found in result { are_neighbors_of(rectangles, at, found) }

  if rectangles.is_empty() { return [] }

  var positions = List.filled_by(rectangles.size, at => Size(at))
  prove every position: Size {
    positions.count_of(position) == if position < rectangles.size { 1 } else { 0 }
  }

  tree = build_tree(rectangles, edit positions)
  List.filled_by(rectangles.size, at => tree.neighbors_of(rectangles, at))
}

fn Tree.neighbors_of(self, rectangles: [Bounds], at: Size) -> List<Size> {
  proved require at < rectangles.size
  proved require every position: Size {
    @hits(rectangles[at], position)
      == if is_touching(rectangles, position, rectangles[at]) { 1 } else { 0 }
  }

  claim are_neighbors_of(rectangles, at, result)

  var found = List<Size>()
  @add_touching(rectangles[at], edit found)
  found.retain(other => other != at)
  found.sort()
  prove every position: Size {
    found.count_of(position)
      == if position != at and is_touching(rectangles, position, rectangles[at]) { 1 } else { 0 }
  }

  // No position was found twice, so the sorted list rises strictly.
  prove every next in 1..found.size {
    if found[next - 1] == found[next] { found.count_of(found[next]) >= 2 }
  }

  found
}

spec fn is_touching(rectangles: [Bounds], position: Int, target: Bounds) -> Bool {
  0 <= position < rectangles.size and rectangles[position].touches(target)
}

// Nested rectangles, which let a search skip the parts of the map that are far away.
type Tree { bounds: Bounds, content: Content }
type Content = leaf(position: Size) | halves(List<Tree>)

// How many times a search for `target` finds this position.
spec fn Tree.hits(self, target: Bounds, position: Int) -> Int {
  if not @bounds.touches(target) { return 0 }

  match @content {
    :leaf(own) => if own == position { 1 } else { 0 }
    :halves(halves) => halves.sum(half => half.hits(target, position))
  }
}

fn build_tree(rectangles: [Bounds], edit positions: [Size]) -> Tree {
  claim every target: Bounds {
    every position: Size {
      result.hits(target, position)
        == if is_touching(rectangles, position, target) {
          (old positions).count_of(position)
        } else {
          0
        }
    }
  }

  bounds = Bounds.around(positions.map(at => rectangles[at]))

  // So a search that misses `bounds` misses all of these rectangles.
  prove every at in positions { at < rectangles.size and bounds.contains(rectangles[at]) }

  if positions.size == 1 { return Tree { bounds, content: :leaf(positions[0]) } }

  is_wide = bounds.high.x - bounds.low.x > bounds.high.y - bounds.low.y
  positions.sort_by_int(at => if is_wide { rectangles[at].low.x } else { rectangles[at].low.y })
  middle = positions.size / 2

  // Each position goes to one half or the other.
  prove every position: Size {
    (old positions).count_of(position)
      == positions[..middle].count_of(position) + positions[middle..].count_of(position)
  }

  before = build_tree(rectangles, edit positions[..middle])
  after = build_tree(rectangles, edit positions[middle..])
  Tree { bounds, content: :halves([before, after]) }
}

fn Tree.add_touching(self, target: Bounds, edit found: List<Size>) {
  claim every position: Size {
    found.count_of(position) == (old found).count_of(position) + @hits(target, position)
  }

  if not @bounds.touches(target) { return }

  match @content {
    :leaf(position) => found.push(position)
    :halves(halves) => for at, half in halves {
      invariant every position: Size {
        found.count_of(position)
          == (old found).count_of(position) + halves[..at].sum(done => done.hits(target, position))
      }

      half.add_touching(target, edit found)
    }
  }
}
