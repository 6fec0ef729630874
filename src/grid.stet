// Points and upright rectangles on the whole-number grid.

// This is about as far as the cross product of two walls can go and still fit in an i128.
pub const max_coordinate = 1_000_000_000_000_000_000

pub type Coordinate = Int where -max_coordinate <= it <= max_coordinate
pub data Point { x: Coordinate, y: Coordinate }

// A rectangle that includes its sides.
pub data Bounds { low: Point, high: Point }

pub fn Bounds.between(a: Point, b: Point) -> Bounds {
  Bounds { low: a, high: a }.joined(Bounds { low: b, high: b })
}

// Returns the smallest rectangle around all of `parts`.
pub fn Bounds.around(parts: [Bounds]) -> Bounds {
  require parts.size > 0

  var whole = parts[0]
  for part in parts { whole = whole.joined(part) }
  whole
}

fn Bounds.joined(self, other: Bounds) -> Bounds {
  Bounds {
    low: Point { x: min(@low.x, other.low.x), y: min(@low.y, other.low.y) },
    high: Point { x: max(@high.x, other.high.x), y: max(@high.y, other.high.y) },
  }
}

pub fn Bounds.touches(self, other: Bounds) -> Bool {
  @low.x <= other.high.x
    and other.low.x <= @high.x
    and @low.y <= other.high.y
    and other.low.y <= @high.y
}

// Returns, for each rectangle, the positions of the others that touch it, in rising order.
pub fn find_neighbors(rectangles: [Bounds]) -> List<List<Size>> {
  if rectangles.is_empty() { return [] }

  var positions = List.filled_by(rectangles.size, at => Size(at))
  tree = build_tree(rectangles, edit positions)
  List.filled_by(rectangles.size, at => {
    var found = List<Size>()
    tree.add_touching(rectangles[at], edit found)
    found.retain(other => other != at)
    found.sort()
    found
  })
}

// Nested rectangles, which let a search skip the parts of the map that are far away.
type Tree { bounds: Bounds, content: Content }
type Content = leaf(position: Size) | halves(List<Tree>)

fn build_tree(rectangles: [Bounds], edit positions: [Size]) -> Tree {
  bounds = Bounds.around(positions.map(at => rectangles[at]))
  if positions.size == 1 { return Tree { bounds, content: :leaf(positions[0]) } }

  is_wide = bounds.high.x - bounds.low.x > bounds.high.y - bounds.low.y
  positions.sort_by_int(at => if is_wide { rectangles[at].low.x } else { rectangles[at].low.y })
  middle = positions.size / 2
  before = build_tree(rectangles, edit positions[..middle])
  after = build_tree(rectangles, edit positions[middle..])
  Tree { bounds, content: :halves([before, after]) }
}

fn Tree.add_touching(self, target: Bounds, edit found: List<Size>) {
  if not @bounds.touches(target) { return }

  match @content {
    :leaf(position) => found.push(position)
    :halves(halves) => for half in halves { half.add_touching(target, edit found) }
  }
}
